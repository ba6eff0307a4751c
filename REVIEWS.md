# Reviews

## 2027-01-08, at 7f4ee2f

Places are (x, y), with x from the middle line and y down from the knot. A tug is (zipper, notch), counted from 0.

### Bugs, worst first

Each was seen in the released page, in Chromium.

**1. An item hangs in mid-air at a zipper's loose end.**
- Input: sew a new bag. Draw a zipper from (0, 250) to (150, 400), and leave its opening as it comes, two links at notch 0. Put an apple at (0, 150) and a marshmallow at (60, 490). Try it.
- Right answer: the apple rolls off the zipper or falls past its end, and lands on the bottom. SPEC.md says that food tumbles and everything settles, and README.md that every rule of play holds in made bags.
- What happened: the apple stops at (6, 256) and hangs there, with its center on the opening, which slopes at 45°. It touches nothing shut and no other item. The bag counts as settled, the scales weigh the apple where it hangs, and it stays through tugs of the hem. A kettle, a pot and a melon do the same, and a cup falls. It also came up in 17 of 30,000 small random bags, and never in the sixteen.

**2. A refused edit wipes another bag's Undo, and with it that bag's par.**
- Input: copy Midnight Snack, and win it: gold to 8, hem to 1. In the workshop, remove the pot. Copy Ballast, and try to put a pot on its melon, which is refused. Go back to editing the copy of Midnight Snack.
- Right answer: Undo brings back the pot and par 2, as it's still offered if you only look at Ballast. README.md says that a refused edit changes nothing, and no other bag was edited.
- What happened: Undo is disabled. The pot has to be put back by hand, and the bag won again.

**3. A draft can show a hint, or a win in two tugs that gives it no par.**
- Input: copy Midnight Snack, win it in two, choose "Play again", and ask for a hint. In the workshop, move gold's starting notch one earlier and then one later, which makes a draft. Try it.
- Right answer: no hint, since README.md says that a draft has none, and called that proved.
- What happened: under "Draft", the page says "Slide the gold opening 9 notches, to the white mark."
- A second input: make the same two edits straight after the win, try it, and press Undo.
- Right answer: either there's nothing to undo, or the win gives par 2, since a win in at most twelve tugs becomes the par.
- What happened: the card says "That took 2 tugs. A par takes a win in 12 or fewer.", and the bag stays a draft.

### For the owner to decide

- **Undoing a flip and then flipping loses a par for good.** Copy Midnight Snack, flip it, win it, Undo, and Flip. It's the very bag that was won, but it's a draft, and Redo is gone. README.md's open question could be read as promising the par here.
- **Things sink into seams in small made bags too,** and not just in cramped ones. Of 30,000 bags with one to three seams and up to five items, each given up to eight tugs, 74 left an item over 8 units into a seam. With one zipper through (-70, 430), (130, 490) and (180, 430), opening 4 at notch 5, the new bag's hem at notch 9, a marshmallow at (-40, 340), an apple at (-70, 200) and a melon at (80, 230), the tugs (1, 11) (0, 0) leave the melon 19 units in. Starfish's known squash of 7 units is still there.
- **An item that a zipper shuts on can pass a gap that's much too narrow,** which README.md allows and SPEC.md doesn't. With one zipper from (40, 530) to (-210, 290), opening 4 at notch 0, the hem at notch 2, a marshmallow at (-20, 160) and a pot at (20, 90), the tug (0, 9) squeezes the marshmallow, which is 36 wide, through a gap of 25.
- **A shelf that can't be read is shown as empty, with no message.** Its text is set aside at the next save, but the page has no way to get it back.
- **On a small phone held sideways,** at 667 by 320, the workshop's five buttons are half cut off, even after scrolling, and their words can't be seen. At 667 by 375 they fit.

### Tried, with nothing wrong

- All sixteen in Chromium: copied, won, flipped and flipped back to the same saved text and link. Each flipped link was opened in an empty browser, and won at par by its hints.
- 21 forged links, with empty, reversed and huge patterns, false routes, deep nesting, markup and odd Unicode.
- F with Ctrl, with Caps Lock and behind dialogs. Seams dragged to nothing or off the cloth, and the hem's ends crossed.
- Two tabs flipping, playing and typing in one bag. A flip during the winning tumble, a link opened while typing, and full storage, which warns.
- Eight other window sizes, from 320 by 568 up. A hint with sixteen items and three long zigzag zippers took 1.3 seconds.
- 15,000 random games of the sixteen, run natively, where nothing was left in the air, outside the cloth or sunk over 8 units.

Touch, sound and other browsers weren't tried.

## 2027-01-08, second review, at 35d1270

This looked where the review above didn't, and gives places and tugs in the same way. The code hasn't changed since, so that review's findings are still open.

### Bugs, worst first

Both were seen in the released page, in Chromium.

**1. A raid is won while a tin cup is falling toward the open hem.**
- Input: sew a new bag. Draw a zipper from (-220, 350) to (220, 340), and start its opening at notch 2. Put tin cups at (-200, 300) and (180, 300), and a marshmallow at (0, 500). Try it, and slide the hem to 5.
- Right answer: "Busted!". The right-hand cup rolls slowly along the zipper and drops through its opening, and its way out of the hem is clear. SPEC.md says that everything settles, and that noisy things have to stay in. With that cup packed at (170, 300), the same tug does give "Busted!".
- What happened: after about seven seconds the cup freezes in mid-fall at (-154, 389), touching nothing, and the card says "A perfect heist!". The bag gets par 1 and a link, which another browser accepts and wins in the same way. Run natively from where it froze, the cup falls out.
- A second input: a zipper from (-220, 330) to (220, 320), opening 2 at notch 6, the hem's opening 4 at notch 2, and marshmallows at (-190, 200) and (170, 240). "Try it" should be refused, since a marshmallow rolls out as the bag is hung. It's accepted, with that marshmallow stopped partway down the slope at (-14, 304). A tug of the hem, far below, sets it rolling again.
- README.md does give a stop after 15 simulated seconds, but describes it as being for trembling piles and cramped bags. Of 21,039 random bags with one or two nearly level zippers and up to six items, each given up to four tugs, 48 ran to it, and 13 of those had an item with 20 units or more still to go. I never saw it in the sixteen.

**2. An upright zipper shuts straight through a marshmallow, and no notch frees it.**
- Input: sew a new bag. Draw a zipper from (0, 300) to (0, 500), and put a marshmallow at (0, 200). That's easy by the keys, since the needle starts at (0, 300). Try it, and slide gold to 6.
- Right answer: the marshmallow is pushed aside or falls. README.md says that a zipper always shuts, and what's in the way gives.
- What happened: it stays at (0, 329), with the shut zipper through its center. It didn't move at any of gold's seven notches, including the two that open the zipper there. This goes further than the sinking that's listed above.

### For the owner to decide

- **With a large default font, the buttons are out of reach.** With Chromium's font size at 24, in a window of 1366 by 650, Undo, Restart and Hint are wholly below the window, and so are the workshop's five buttons. The page doesn't scroll. Their keys work, but the workshop's Share has none.
- **On a short phone, a slightly shaky tap makes a won bag a draft.** At 375 by 553, the workshop's bag is about 120 pixels wide. A tap on Midnight Snack's pot that strays 3 pixels moves it, and the par goes, though Undo brings it back. At 390 by 800 it takes 7 pixels.
- **Closing the help throws away an unfinished seam.** Pin three points of a zipper, press `?` to see how to finish it, and close the help. The pins last while it's open, and are then gone.
- **A tip that's one character too long is thrown away whole.** Type 121 characters and press Enter, and the field goes back to the old tip. The reason is shown while typing, but the text can't be got back to shorten it.
- **By touch, a visit's first drag is silent, and its clicks then come all at once.** In a drag of eight notches, every click was queued for the same moment, while sound was still suspended. I read that from the audio calls, and didn't listen.

### Tried, with nothing wrong

- Both scripts in slow/ pass: 1,137,924 plans with no faults, and no shorter win for the four bags with a par of five.
- All sixteen won at par by emulated touch at 390 by 800, dragging each ring along its hint, for 48 stars.
- 32,000 native games of the sixteen, each a route with one to three random tugs mixed in. None ran to the 15 seconds, and in none of the 19,266 wins would anything more have fallen out.
- In the workshop by touch: a second finger, a canceled touch, a stroke off the cloth, and a drag or a flip while a name is being typed.
- A double click and a double tap on a bag's Delete, placed right over the question's own Delete. Neither deleted it.
- Going back to a cached page after another tab's edit, Back and Forward after a link, and a link that arrives during the question before a delete.
- A name typed by an input method, blocked storage, which warns, and a shelf of 1,000 bags, whose list took 4 seconds to open.

A real phone, a screen reader and other browsers weren't tried.
