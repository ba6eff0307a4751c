# Raccoon and the Zippers

This is a puzzle game in a web page. A camper's food bag hangs from a branch, divided into pockets by zippers, and you're the raccoon below. Slide the zippers' openings to get every marshmallow out, in as few tugs as you can, and keep the red, noisy things in. There are sixteen bags, and a workshop where you can sew your own and send it to a friend.

## Your first raid

The game is written in Stet, and needs Node 22.15 or later to build. Start it from this folder:

    stet run --watch

1. Open the address that it prints, which is usually http://127.0.0.1:8080. A new game begins with Midnight Snack.
2. Drag the gold ring down to the white mark, and let go. Four marshmallows drop through, but the pot is too wide to follow.
3. When they've settled, drag the blue ring left until its opening is under them, one notch short of the zipper's left end. All five marshmallows fall to the raccoon.

The card says "A perfect heist!" and "That took 2 tugs, and par is 2." To do the same by keyboard, Tab to the gold zipper, press Left nine times and press Enter. Wait for the bag to settle, press Tab, and do that again on the blue one.

You can also tap a zipper's teeth to bring its opening there. `?` lists the keys. In a narrow window, the clipboard button shows the packing list. If the window is too small for everything, the page scrolls. By touch, scroll it from a panel, since the picture is for dragging.

## The workshop

Open "Bags", and choose "Sew a new bag" or copy any bag. Pick a zipper, a seam or an item, and tap the cloth to put it there. Drag a thing to move it, or tap it for its controls. With a keyboard, the digits pick a tool, Tab picks something in the bag, the arrows move it, Enter lets go and Delete removes it.

Choose "Try it", and win your bag to give it a par. "Share" then gives you its link, and "Flip" mirrors it.

## The rules

A *raid* is your play at one bag, and a *tug* slides one opening to another notch. A bag's *route* is the shortest plan of tugs that's known to win it, and its *par* is that route's length. The *hem* is the zipper along the bottom. Distances are in units, of which a zipper's link is 25 and a marshmallow is 36. Times in a tumble are simulated, and the page hurries a long one.

### Playing

- An opening always has the same length, and nothing falls until you let go of it.
- An item passes only through a gap that's at least as wide as itself. It leaves the bag only by the hem, and then stays out.
- A zipper always shuts, and what's in the way gives. An item with the teeth right through its center is pushed aside. That's to the right of an upright zipper, or to the left in a flipped bag.
- Things can brush past the slider at an opening's loose end. An item that's too wide, and gets caught there, is lifted off. Sliders are solid for it from then on, so it rests on them or rolls away.
- The bag leans toward whichever side holds more weight.
- Everything settles before the next tug, and each item then rests on something. A tumble ends once every item has stayed within half a unit of one spot for half a second. From 15 seconds on, it also ends once every item has only trembled for five seconds, in a box of at most 20 units each way. At five minutes it ends whatever it's doing.
- You win when the bag has settled with every marshmallow out, and nothing noisy.
- Par or better earns three stars, up to two tugs more earns two, and any other win earns one. The browser keeps your fewest tugs at each bag as its record.
- Undo and hints are free. A hint begins a plan that wins from where you are. It skips tugs that do nothing, so following hints can beat a received bag's par.
- Choosing the bag that's in play restarts it, and a restart can be undone.

### Sewing

- A bag starts empty, or as a copy that plays exactly as its original does. The sixteen and received bags can only be changed by copying them.
- It has up to three zippers and four stitched seams, which may cross. Each goes through two to five points inside the cloth, curves inside its middle points, and is at least one link long. An end that's near another seam is tacked to it.
- It has one hem, whose ends move along the bottom, up to eleven links each way from the middle.
- Every zipper, the hem too, has a starting notch and an opening of two to four links, and is longer than that. An opening that no longer fits is pushed along.
- It holds up to sixteen items. Each is wholly inside the cloth, and clear of the others and of every seam and tack, open or shut. So a seam can't be removed if that would move a tack onto an item.
- A name has 1 to 24 characters, and a tip has up to 120. Characters are Unicode code points, and spaces at either end are dropped.
- An edit that breaks a rule is refused, with the reason. Any other is saved as it's made, and a name or a tip when its field is left.
- Edits can be undone, even after a try, but not after a reload, an edit to another bag or an edit in another tab.

### Drafts and pars

- A made bag is a draft until it's won in at most twelve tugs. That win becomes its route and its record, and a shorter one replaces it. A draft has no par, hints, stars, record or link.
- A made bag can't be tried if it has no marshmallow, or if anything falls out as it's hung. It opens in the workshop, which says why.
- Any change to seams, openings or items, apart from a flip, makes a draft again. A new name or tip loses nothing.
- Undoing such a change, or a flip, brings back the par from before it. A par that was won in between is lost, until Redo.
- When a bag that has become a draft is tried, its raid starts fresh, with nothing to undo.
- A win isn't kept if its bag has meanwhile been changed, flipped or deleted.
- To check a par, the game hangs the bag and plays its route. The par has to be 1 to 12, the bag has to be fit to try, every tug has to be accepted, and the win has to come on the last.

### Flipping

- A flip is one edit, which mirrors the seams, openings, items and route about the middle line. It puts down whatever is held, including the pins of an unfinished seam.
- The name, the tip and each zipper's color stay. A zipper's notch 0 goes to its mirror image and its ring hangs on its other side, but the hem's notches still count from the left.
- A flipped bag plays as an exact mirror image, and stays flipped through edits, copies and links. Flipping twice puts everything back exactly.
- The bag keeps its par if the flipped route passes the check. Otherwise it becomes a draft, and the workshop says so.

### Sharing and keeping

- A link holds the whole bag and its route. It's made or accepted only if the bag keeps the rules for sewing and its par passes the check. Any other link is refused with a message, and changes nothing.
- Opening a link starts its bag, and keeps it just once, with the sender's par. Your own link gives a separate, received bag, and so does one that differs only in its name or route.
- Made and received bags follow every rule of play. They're listed after the sixteen, each with its own record and stars, but the total of 48 stars and "Next bag" cover only the sixteen.
- Nothing made, received or deleted changes another bag or its record. Deleting a bag asks first.
- Saved bags from earlier versions of the game still open, and so do links whose routes still win.
- A saved bag keeps its par even if its route no longer wins, but then it has no link until you copy it and win the copy. A received bag that turns out to spill as it's hung opens with a card that says so, and offers a copy to mend.

## Known limits

Some of these are exceptions to the rules above. A place is (x, y), with x from the middle line and y down from the knot. A tug is (zipper, notch), each counted from 0.

- A settled pile may not be quite at rest. About two tugs in a million leave one that would have slipped up to 15 units, as in Raccoon-Proof after (0, 5) (1, 6) (1, 7). A pile that's stopped for trembling might also have slipped a little, and in cramped made bags a few tugs in a thousand leave one.
- Very rarely, a cramped made bag churns for the full five minutes. That takes about 80 seconds to watch, though Undo works meanwhile.
- Things can be left sunk into a seam or into each other. The one known case in the sixteen is Starfish after (0, 8) (3, 6) (2, 5) (1, 16) (1, 0), where two marshmallows overlap by 7 units. In cramped made bags it follows a few tugs in a hundred.
- That can happen in a small made bag too. Sew a zipper through (-70, 430), (130, 490) and (180, 430), with an opening of 4 at notch 5, and start the hem at notch 9. Pack a marshmallow at (-40, 340), an apple at (-70, 200) and a melon at (80, 230). The tugs (1, 11) (0, 0) leave the melon 19 units into a seam.
- An item that a zipper shuts on can be squeezed through a gap that's much too narrow. Sew a zipper from (40, 530) to (-210, 290), with an opening of 4 at notch 0, and start the hem at notch 2. Pack a marshmallow at (-20, 160) and a pot at (20, 90). The tug (0, 9) forces the marshmallow through a gap of 25.
- The physics slightly favors one side. So a bag that's mirrored by hand can play differently, as Rolling Hills and The Braid do, and so can a flipped bag in a version of the game from before Flip.
- An old link is judged by today's physics, and may be refused. That can only happen if a tumble lasts 15 seconds, an item is caught at a loose end even briefly, or an item's center is right on a seam.
- A hint isn't always the shortest way, and far from the route there may be none. Off the route, a tug is passed over unless it gets the marshmallows out within 15 seconds.
- The page waits while it looks for a hint or checks a par. That takes about 2 seconds in the largest bags, but a hint can take 20 in one that trembles without end. A bag that churns adds over a second for each tug that's played out, and with a par of twelve a hint can play out 78.
- A par of five might be beaten in four tugs, since the search for such a win treats bags that look the same as one.
- A reload, or playing another bag, drops an unfinished raid without asking.
- A refused edit wipes another bag's Undo. Edit one copy, have an edit refused in a second, and the first has nothing to undo.
- A par can be lost for good. Flip a draft, win it, undo the flip and flip again, and it's the bag that you won, but a draft.
- Closing the help throws away an unfinished seam.
- A tip that's too long is thrown away whole.
- On a short phone, a tap that strays a few pixels moves an item, and so makes a draft. At 375 by 553, three pixels are enough.
- By touch, a visit's first drag is silent, and its clicks then come all at once.
- Saved records and bags are trusted when they're read back. If the bags can't be read, none are listed and there's no message, though their text is set aside at the next save.
- Two tabs that save within a few milliseconds of each other can lose one change.
- Stet's pages are experimental, and the game has only been tried in Chromium. It hasn't been tried on a real phone or with a screen reader, and nobody has listened to its sounds.

## What's proved, and what's only tested

The proofs cover any bag. The tests play the sixteen and some made bags, and "Known limits" has the exceptions to what they find. The page around the rules is only tested. That means the controls, what's shown, Undo and Redo, saving and reading back, and handing each rule the right bag. What's proved of how items move is proved one step at a time. Hanging a bag, finding a hint and checking a par run many steps unseen, and it isn't proved that nothing else moves an item in between.

**Openings**
- Proved: a tug moves one opening, keeps its number of links, and changes no other seam.
- Only tested: all links are equally long.

**Gaps**
- Proved: the rule is checked on every move, and no move gets round the check. An item's center never crosses a shut link, and crosses an open one only where the item fits.
- Only tested: the geometry is right, things that fit do fall through, and nothing slips between two seams.

**Leaning**
- Proved: a settled bag tilts toward its heavier side, and is level only if the sides are equal.
- Only tested: an item that lies across the middle is shared fairly between the sides.

**Settling**
- Proved: a tug is refused until the bag has settled, and a tumble ends in only the three ways given.
- Only tested: a slow roll isn't taken for a tremble, and things end at rest, held up and not sunk. In a jam, the tests only ask that each item touches something.

**Getting out**
- Proved: an item is out only once it's beyond the cloth, and it never comes back. None is added, lost or changed.
- Only tested: the hem's opening is the only way out.

**Winning**
- Proved: a raid is won just when the rule says, and earns the stars that it says. The count starts at zero, and each accepted tug adds one. Apart from Undo and Restart, nothing else changes it or moves an opening.
- Only tested: the sixteen can be won at par. No par of up to four can be beaten, and no par of five in three tugs. The scripts in slow/ check the pars over three.

**Records**
- Proved: a win at one of the sixteen leaves the lower of its count and the old record, and changes no other. No other bag sets such a record, whatever its name.
- Only tested: records last through a reload.

**Hints**
- Proved: a hint was worked out for the bag as it hangs now, and its tug would be accepted. A draft gets none.
- Only tested: a hint begins a plan that wins, and so does the first tug that a new player is shown.

**Pars and links**
- Proved: both are checked each time that a link is made or opened. The check of a par passes just when the rule says. A link is made, or a readable one accepted, just when its bag passes that and the check for sewing. No other bag is added as received.
- Only tested: the check for sewing matches its rules, a link reads back as it was written, and a plan that won in play passes the check.

**Flipping**
- Proved: the name and tip stay, and the par stays just if it passes the check. Two flips restore the bag, and its route too unless either made a draft.
- Only tested: everything goes to its mirror image, keeps the rules for sewing and plays as a mirror image.

**Made bags**
- Proved: a refused edit changes no saved bag. A new name or tip keeps the par, and any other edit but a flip makes a draft. A win counts only for the bag as it was played, and becomes the route just when the rule says.
- Only tested: a raid starts fresh once its bag has become a draft, and the card says when a win isn't kept.

**Keeping**
- Proved: nothing done to one saved bag changes another, and no two share an id. A received bag is added once, and its par and contents never change. A bag is deleted only after a yes.
- Only tested: links and saved bags from earlier versions open.

## Changing the code

    stet test            # runs the tests, some of them in Chromium
    stet test --scripts  # also runs test/window_sizes.mjs on the built page
    stet prove           # proves the claims
    slow/plans.sh        # plays every plan of three tugs, in about eight minutes
    slow/long_pars.sh    # looks for wins that beat a par of five, in over half an hour
    stet release         # writes the site to site/dist

The code is in site/src.

| Part | Modules |
|-|-|
| The hanging bag | `bag` puts together `zipper`, `seams`, `balance` and `swing`. `settling`, with `haunt`, says when a tumble ends. |
| The physics | `tumble` proposes each move, with `stuck`, `item`, `link` and `vector`. |
| The game | `puzzles` has the sixteen, and each is a `puzzle` that's sewn from a `pattern`. `raid_rules` runs a raid, with `attempt`, `tugs` and `advice`. `records` keeps score, `noises` says what's heard, and `camera` says where things are seen. |
| Made bags | `sewing` has their rules, `trial` checks a par or a flip, `parcel` is a link, and `shelf` holds them. `alterations` and `handles` propose edits. |
| The page's state | Play has `raid` and `paw`, and sewing has `workshop`, `needle` and `hand`. `progress` and `keeping` save things, `commands` runs the buttons and keys, and `sound` plays the noises. |
| The views | `app` is the page. It has `stage`, `ground`, `panels`, `controls`, `verdict`, `dialogs`, `bag_list` and `sharing`, and for sewing, `workbench`, `sewing_table`, `toolbox` and `inspector`. The drawings are in art/. |
| The tests | Most are beside their modules. layout.tests checks that the page fits its window, and flipping.tests plays with Flip. They share the page's steps in playing.tests, and the bags in samples.tests. |

To add a bag, give its seams, its contents and a winning route in puzzles.stet. The sixteen have to keep their pars and routes, and the tests say which ones a change to the physics has spoiled. Such a change can also spoil the links that people have kept. After either kind of change, run both scripts in slow/.

The page uses Stet's look, icons, dialog, toasts, tooltips, shortcuts and extra/undo. The verdict is a card and not a dialog, since a modal one would hide the bag and block the Undo key. A refused edit is a line above the bag and not a toast, since it should go with the next edit. The workshop leaves out extra/zoomable, whose drags and arrow keys are needed for sewing.
