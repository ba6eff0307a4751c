# Raccoon and the Zippers

A puzzle game in a web page, drawn in SVG. A camper's food bag hangs from a branch, and you're the raccoon below. Get every marshmallow out in as few tugs as you can, and keep the red, noisy things in. There are sixteen bags.

Drag a zipper's ring, or tap its teeth, to move its opening. Nothing falls until you let go. With a keyboard, Tab picks a zipper, the arrows slide it, Enter lets go, and `?` lists the other keys. Undo and hints are free. Par earns three stars, and your best results are kept in the browser.

    stet run --watch    # serves the game, and prints its address
    stet test           # runs the tests, some of them in Chromium
    stet prove          # proves the claims
    stet release        # writes the site to site/dist

It's written in Stet, whose pages are experimental, and needs Node 22.15 or later to build. It has only been tried in Chromium.

## The rules, and what's proved

**An opening always has the same length.** It's proved that a tug moves one opening along its zipper, over the same number of links as before, and changes no other seam. That all of a zipper's links are equally long is only tested.

**An item passes only through a gap at least as wide as itself.** The physics proposes each move, and the rule is checked on every one. It's proved that no move gets round that check: an item's center never crosses a shut link, and crosses an open one only if the opening is as long as the item is wide and nothing shut is then inside the item. The geometry that finds crossings and distances is only tested, and so is that things which fit do fall through.

**The bag leans toward whichever side holds more weight.** It's proved that a settled bag tilts toward its heavier side, and is level only if the sides are equal. An item that lies across the middle is shared between the sides. How it's shared, and which way the tilt is drawn, are only tested.

**Everything settles before the next tug.** It's proved that a tug is refused until the bag has settled, and that it settles within 15 simulated seconds. Settled means that nothing has stirred for half a second, or else that those 15 seconds are up, which stops the rare pile that trembles without end. That a settled bag is really at rest, with nothing sunk into anything else, is only tested, by random play.

It's also proved that a raid is won just when the bag has settled with every marshmallow out and nothing noisy out, that a refused tug isn't counted, and that adding a win never loses or worsens a record. Saving the records is only tested.

The rest is only tested too: the controls, the figures on the page, the hints, and that every bag can be won at par. The tests try every shorter way to win for pars of up to three. A par of four or five is the best that a partial search found, and might be beaten. A hint always begins a plan that wins, though not always the shortest, and far from the known route there may be no hint. The sounds are run by a test, but nobody has listened to them.

## The code

It's all in site/src.

| | |
|-|-|
| The rules | `zipper`, `seams` and `balance` each keep one, and `bag` puts them together |
| The physics | `tumble`, with `item`, `link` and `vector` |
| The game | `pattern`, `puzzle`, `puzzles`, `attempt`, `advice`, `records`, `noises` and `camera` |
| The page's state | `raid`, `paw`, `progress`, `commands` and `sound` |
| The views | `app`, `stage`, `ground`, `panels`, `verdict`, `dialogs`, and the drawings in `art/` |

To add a bag, give its seams, its contents and a winning route in `puzzles.stet`. A change to the physics can spoil a route, and the tests will say which.

The page uses Stet's look, icons, dialog, shortcuts and extra/undo. The verdict is a card and not a dialog, since a modal one would dim the raccoon and block the Undo key.
