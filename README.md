# Raccoon and the Zippers

A puzzle game in a web page, drawn in SVG. A camper's food bag hangs from a branch, and you're the raccoon below. Get every marshmallow out in as few tugs as you can, and keep the red, noisy things in. There are sixteen bags, and a workshop where you can sew your own and send it to a friend.

Drag a zipper's ring, or tap its teeth, to move its opening. Nothing falls until you let go. With a keyboard, Tab picks a zipper, the arrows slide it, Enter lets go, and `?` lists the other keys. Undo and hints are free. Par earns three stars, and your best results are kept in the browser. In a narrow window, the clipboard button shows the packing list. If the window is too small for everything, as with a large font, the page scrolls. By touch, scroll it from a panel, since the picture is for dragging.

    stet run --watch    # serves the game, and prints its address
    stet test           # runs the tests, some of them in Chromium
    stet test --scripts # also tries the built page in many windows and two fonts
    stet prove          # proves the claims
    slow/plans.sh       # plays every plan of three tugs, in about eight minutes
    slow/long_pars.sh   # looks for wins that beat a par of five, in over half an hour
    stet release        # writes the site to site/dist

It's written in Stet, whose pages are experimental, and needs Node 22.15 or later to build. It has only been tried in Chromium.

## The workshop

In the list of bags, choose "Sew a new bag", or copy any bag. Pick a zipper, a seam or an item, and tap the cloth to put it there. Drag things to move them, and tap one for its controls. With a keyboard, the digits pick a tool, Tab picks something in the bag, the arrows move it, Enter lets go and Delete removes it. `?` has the rest.

**Sewing.** A bag starts empty, or as a copy of any bag, which plays exactly as its original does. It has up to three zippers and four stitched seams, each through two to five points inside the cloth, and they may cross. It has up to sixteen items, each wholly inside the cloth, and clear of the others and of every seam, open or shut. It always has one hem, whose ends move along the bottom. Every zipper, the hem too, has an opening of two to four links and a starting notch, and is longer than its opening. A name has 1 to 24 characters, and a tip up to 120. An edit that breaks a rule is refused, with the reason, and edits can be undone.

**Trying.** "Try it" is refused if there's no marshmallow, or if anything falls out as the bag is hung. A draft has no par, hints, stars, record or link. A win in at most twelve tugs becomes its par and the route for its hints, and the maker's shorter win lowers the par. Any change to seams, openings or items, apart from a flip, makes it a draft again, and Undo brings back the par and the record. Changing the name or tip loses nothing. When a bag that has become a draft is tried, its raid starts fresh, with nothing to undo.

**Flipping.** "Flip", or F, mirrors the bag about its middle line: its seams, zippers, hem, starting openings and items. Each zipper keeps its color and the length of its opening. A zipper's notch 0 goes to the mirror image of where it was, but the hem's notches still count from the left. The name and tip stay. The maker's winning tugs are flipped too, and the par, record, hints and link go by those. A draft stays a draft. A flip is one edit. The sixteen and received bags have to be copied first.

**Sharing.** A bag with a par has a link, which holds the whole bag and its winning plan. Opening the link starts the bag and keeps it, just once. A received bag keeps the sender's par, and is changed only by copying it. A link that's cut short, breaks a rule or whose plan doesn't win is refused with a message, and changes nothing.

**Keeping.** Made and received bags are listed after the sixteen, each with its own record and stars. The total of 48 stars and "Next bag" cover only the sixteen. Deleting a bag asks first.

Some smaller rules:
- Each edit is saved as it's made, and a name or a tip when its field is left. Undo lasts through a try, but not through a reload, an edit to another bag, or an edit in another tab. Undoing an edit loses a par that was won after it, and Redo brings that back.
- A seam curves inside its middle points, as those of the sixteen do, and is at least one link long. An end that's near another seam is tacked to it. Items keep clear of tacks too, so removing a seam is refused if that would move a tack onto an item.
- Things can brush past the slider at an opening's loose end. But an item that's too wide, and gets caught in the opening there, is lifted off it. For the rest of the raid, sliders are solid for that item, so it rests on them or rolls away.
- A name's or a tip's characters are Unicode code points, and spaces at either end are dropped.
- A made bag's record is its par. A win of over twelve tugs leaves a draft with no record.
- A made bag that can't be tried opens in the workshop, which says why. A bag that was received by an earlier version of the game may turn out to spill as it's hung. It opens with a card that says so, and offers a copy to mend.
- A saved bag keeps its par even if its plan no longer wins, but then it has no link. Copy it, and win the copy.
- A win isn't kept if its bag has meanwhile been changed, flipped or deleted.
- A flip puts down whatever is held, including the pins of an unfinished seam. A flipped zipper's ring hangs on its other side, as on any zipper that's sewn the other way.
- The flipped tugs are played before the par is kept. If they don't win, the bag is flipped but becomes a draft, the workshop says so, and Undo brings the par back.

These must always hold:
- A bag is shared, or accepted from a link, only if a known plan wins that very bag in exactly its par.
- Every rule of play holds in made and received bags too.
- Nothing made, received or deleted changes another bag, or another bag's record.
- Flipping twice puts every seam, opening and item back exactly where it was.
- When a bag has settled, every item in it rests on something, and none is still on its way, apart from the limits below on trembling piles and endless motion.
- The sixteen keep their pars and routes, and a flipped bag plays as an exact mirror image.
- Saved bags from earlier versions of the game still open, and so do links whose plans still win.

## Settled questions, and their limits

- **Undoing a flip brings back the par from before it,** as with any other edit. Flipping back in place of Undo keeps a newer par, and after the Undo, only Redo brings that back.
- **Hints skip tugs that did nothing.** They go by a maker's win as they go by the route of any of the sixteen, so following them can beat a received bag's par.
- **A maker's own link gives a separate, received bag,** which later edits leave alone. Links to the same bag with different names or plans are different bags too.
- **The bag's bottom reaches eleven links each way** from the middle, which is the longest hem among the sixteen.
- **An opening that no longer fits is pushed along,** by its zipper's end or by its own growth. The edit isn't refused.
- **A zipper always shuts,** and what's in the way gives. An item with the teeth right through its center is pushed aside: to the right of an upright zipper, or to the left in a flipped bag. Very rarely a jammed row has nowhere to go, and two marshmallows stay squashed 7 units into each other. One case is Starfish after (0, 8) (3, 6) (2, 5) (1, 16) (1, 0), where each pair is a zipper and a notch. A made bag can be far more cramped. In random ones, with seven tangled seams and up to sixteen items, things are left sunk into a seam or into each other after a few tugs in a hundred.
- **An unfinished raid is dropped,** without asking, by a reload or by playing another bag, from the list, the workshop or a link. Choosing the bag that's in play restarts it, which can be undone unless the bag has become a draft.
- **A pile that only trembles in place is stopped,** from 15 simulated seconds after the tug, though it might have slipped a little farther. The figures are under "Everything settles".
- **Whatever still moves after five simulated minutes is stopped,** so that every tumble ends. That takes about 80 seconds to watch, and Undo works meanwhile. Of 2,500 cramped random bags, one had a jam that churned for that long. The slowest tumble that a search could find to end by itself took 72 simulated seconds.

## Known limits

REVIEWS.md has the inputs for these.
- A refused edit wipes another bag's Undo.
- Undoing a flip and then flipping again loses a par that was won after the first flip.
- Things can be left sunk into a seam, even in a small made bag.
- An item that a zipper shuts on can be squeezed through a gap that's much too narrow.
- Saved bags that can't be read are shown as none, with no message.
- On a short phone, a tap that strays a few pixels moves an item, and so makes a draft.
- Closing the help throws away an unfinished seam.
- A tip that's too long is thrown away whole.
- By touch, a visit's first drag is silent, and its clicks then come all at once.

## The rules, and what's proved

The proofs cover any bag, including made and received ones. The tests play the sixteen, except where they're said to play made bags too.

Two gaps are shared by the rules below:
- **The page around the rules is only tested.** That means the controls, what's drawn and shown, Undo and Redo, saving and reading back, and handing each rule the right bag. The sounds are run by a test, but nobody has listened to them.
- **What's proved of how items move is proved one step at a time.** Hanging a bag, finding a hint and checking a par run many steps unseen. It isn't proved that nothing else moves an item between those steps.

**An opening always has the same length.**
- Proved: a tug moves one opening along its zipper, keeps its number of links, and changes no other seam.
- Only tested: all of a zipper's links are equally long.

**An item passes only through a gap at least as wide as itself.** This is checked on every move.
- Proved: no move gets round the check. An item's center never crosses a shut link. It crosses an open one only if the opening is at least as long as the item is wide, and the item is then clear of everything shut.
- Only tested: the geometry that finds crossings and distances, and that things which fit do fall through.
- Only tested, on made bags too: nothing slips through any other narrow place, such as between two seams. The exception is an item that a zipper shuts on, which may be squeezed through one.

**The bag leans toward whichever side holds more weight.**
- Proved: a settled bag tilts toward its heavier side, and is level only if the sides are equal.
- Only tested: how an item that lies across the middle is shared between the sides.

**Everything settles before the next tug.**
- Proved: a tug is refused until the bag has settled. That's when every item has stayed within half a unit of one spot for half a second. A marshmallow is 36 units wide.
- Proved: a bag settles in only two other ways. From 15 simulated seconds on, it's stopped once no item has left its own box, at most 20 units each way, for five seconds. At five minutes, it's stopped whatever it's doing.
- Only tested: an item's box is just the ground that it has already covered, with half a unit to spare, so that a slow roll isn't taken for a tremble.
- Only tested, on made bags too: every item in a still bag is held up by something shut, a slider or another item. If something is sunk into a seam, the tests only ask that each item touches one of those.
- Only tested: nothing is left sunk into anything else. The tests use random play, and every first or second tug that shuts a zipper on an item in a corner. slow/plans.sh tries every plan of three tugs. Longer play has one known exception in the sixteen, and made bags have more, even small ones. See "A zipper always shuts".
- Only tested, and not quite always so: a settled bag is really at rest. A pile that trembles by less than the half unit counts as still, unless it's seen to creep a tenth of a unit in the half second. About two tugs in a million leave such a pile, which would have slipped by up to 15 units. One is Raccoon-Proof after (0, 5) (1, 6) (1, 7). In cramped random made bags, a few tugs in a thousand leave a pile that has to be stopped.

**An item gets out only by an opening, and stays out.**
- Proved: an item counts as out only once it has moved farther from the knot than any of the cloth, and then it never comes back. No item is added, lost or changed into another.
- Only tested, on made bags too: the cloth is closed all round, so that the hem's opening is the only way out.

**A win is all of the marshmallows, and no noise.**
- Proved: a raid is won just when the bag has settled with every marshmallow out and nothing noisy out.

**In the sixteen, a record is the fewest tugs that a win took.**
- Proved: the count starts at zero, and goes up by one for each tug that's accepted. Nothing else in a raid, apart from Undo and Restart, changes it or moves an opening.
- Proved: only a win at one of the sixteen sets such a record, even if another bag has the same name. The record becomes the lower of the count and the old record, and no other record changes.
- Proved: par or better earns three stars, up to two tugs more earns two, and any other win earns one.
- Saved records are trusted when they're read back.

**A hint is for the bag as it hangs now.**
- Proved: a hint was worked out for the bag in play as it is now, and any tug that it names would be accepted.
- Proved: no hint is worked out for a draft.
- Only tested: a hint from before the bag became a draft isn't shown.
- Only tested: a hint begins a plan that wins, and so does the first tug that's shown to a new player.
- The plan isn't always the shortest, and far from the known route there may be no hint. Off that route, a tug is passed over unless the marshmallows are out within 15 simulated seconds. The page waits while it looks. In the largest made bags, finding that there's none took about 2 seconds, and 19 in one that was picked for trembling without end. A bag that churns for the full five minutes adds over a second for each tug that's played out, and a par of twelve has up to 78 of those.

**In the sixteen, par can be met, and a par of up to four can't be beaten.**
- Only tested: the tests win every bag at par, and try every shorter plan for pars of up to three. slow/plans.sh does that for pars of four, and a test asks for it to be run again if any route or first tug starts to play differently.
- The four bags with a par of five can't be won in three tugs. slow/long_pars.sh finds no win in four, but it could miss one, since it treats bags that look the same as one.

**A bag is shared or accepted only if its plan wins it in exactly its par.** This is checked each time that a link is made or opened, by hanging the bag and playing its plan.
- Proved: the check passes just when the par is 1 to 12, the bag has a marshmallow, nothing falls out as it's hung, every tug is accepted, and the win comes on the last.
- Proved: a link is made, or a readable one accepted, just when the bag passes that check and the one for sewing. No other bag is added as received.
- Only tested: the check for sewing matches the rules under "Sewing", a link reads back as the bag that was written, and a plan that won in play wins again when it's checked.
- The slowest bags that a search could find took about 2 seconds to check, in Chromium on a server. A bag that churns for the full five minutes is slower: one took 1.3 seconds just to hang, and each tug can take as long again.
- A link from an earlier version is judged by today's physics. That differs only where a tumble lasts 15 seconds, an item is caught at a loose end, even briefly, or an item's center is right on a seam. A plan that meets one of those may no longer win. In 60,000 random tumbles of the sixteen, nothing differed.

**A flipped bag is the same puzzle in a mirror.** Each flip plays the flipped route, by the same check as for a link.
- Proved: the bag keeps its par, unchanged, if that check passes, and is otherwise a draft. It keeps its name and tip.
- Proved: flipping twice puts every seam, opening and item back exactly. The route comes back too, unless either flip made a draft.
- Only tested: everything goes to its mirror image, a flipped bag keeps the rules for sewing, and its route does win. The tests compare a bag with its flip at every step, on the sixteen and on made bags. After each of 108,000 more random tugs, every item lay exactly at its mirror image.
- The physics slightly favors one side. So a bag remembers that it's flipped, through edits, copies and links, and the physics then favors the other. A bag that's mirrored by hand can play differently, as Rolling Hills and The Braid do. So can a flipped bag in a version of the game from before Flip.
- The page waits while the route is played, which took a tenth of a second for The Braid.

**Nothing made, received or deleted changes another bag, or its record.**
- Proved: copying, receiving, editing, flipping, undoing, winning and deleting each leave every other saved bag as it was. No two saved bags share an id.
- Proved: a bag that's received again isn't added again, and a received bag's par and contents never change.
- Proved: a refused edit changes no saved bag. It can still wipe another bag's Undo.
- Proved: a new name or tip keeps the par, and any other edit but a flip makes a draft.
- Proved: a win counts only for the bag that was played, sewn and packed as it was then. A maker's win becomes the par just if it's the shortest yet and at most twelve tugs. Bringing an earlier win back by Undo doesn't count as winning.
- Proved: a bag is deleted only after a yes.
- Saved bags are trusted when they're read back, and their pars are checked again only for a link or a flip. If they can't be read, none are listed, and their text is set aside at the next save. Two tabs that save within a few milliseconds can lose one change.

## The code

It's all in site/src.

| | |
|-|-|
| The rules | `zipper`, `seams` and `balance` each keep one, and `bag` puts them together |
| The physics | `tumble`, with `haunt`, `item`, `link` and `vector` |
| The game | `pattern`, `puzzle`, `puzzles`, `attempt`, `advice`, `records`, `noises` and `camera` |
| Made bags | `sewing` has their rules, `trial` checks a par or a flip, `parcel` is a link, `shelf` keeps them, and `alterations` and `handles` propose edits |
| The page's state | `raid`, `paw`, `progress`, `keeping`, `commands` and `sound`, and for sewing, `workshop`, `needle` and `hand` |
| The views | `app`, `stage`, `ground`, `panels`, `verdict`, `dialogs`, `bag_list`, `sharing` and the drawings in `art/`, and for sewing, `workbench`, `sewing_table`, `toolbox` and `inspector` |

To add a bag, give its seams, its contents and a winning route in `puzzles.stet`. A change to the physics can spoil a route, and the tests will say which. After either, run both scripts in slow/. Such a change can also spoil the plans in links that people have kept, which would then be refused.

The page uses Stet's look, icons, dialog, toasts, tooltips, shortcuts and extra/undo. The verdict is a card over the briefing and not a dialog, since a modal one would hide the bag and block the Undo key. A refused edit is a line above the bag and not a toast, since it should go with the next edit. The workshop leaves out extra/zoomable, whose drags and arrow keys are needed for sewing.
