import random
import ./link { Link }
import ./puzzles { puzzles }
import ./samples { any_puzzle, new_bag }
import ./sewing { fault_in }
import ./trial { has_true_par }

test "a flip mirrors seams, items and tugs, but the hem's notches still count from the left" {
  expect puzzles[3].flipped() == Puzzle {
    name: "Ballast",
    tip: puzzles[3].tip,
    pattern: [
      :zipped(2, 2, [(225, 340), (50, 340)]),
      :stitched([(50, 340), (-225, 340)]),
      :stitched([(0, 355), (0, 525)]),
      :stitched([(225, 190), (120, 265), (30, 215), (25, 50)]),
      :hem(4, 14, -7, 11),
    ],
    contents: [
      (:marshmallow, -210, 315), (:marshmallow, -170, 315), (:marshmallow, -130, 315),
      (:marshmallow, -90, 315), (:melon, -100, 470), (:pot, 100, 185),
    ],
    route: [Tug(1, 1), Tug(1, 9)],
    is_flipped: true,
  }

  expect puzzles[0].flipped().route == [Tug(0, 8), Tug(1, 9)]
}

test "a flipped bag keeps the rules for sewing, and a second flip puts it all back" {
  puzzle = any_puzzle(each(0..48))
  expect fault_in(puzzle.flipped()) is none
  expect puzzle.flipped().flipped() == puzzle
}

fn has_mirror_image(links: [Link], link: Link) -> Bool {
  (from, to) = (Vector(-link.from.x, link.from.y), Vector(-link.to.x, link.to.y))
  links.has(Link { from, to }) or links.has(Link { from: to, to: from })
}

test "every shut link and every tack is mirrored exactly" {
  puzzle = any_puzzle(each(0..48))
  (before, after) = (puzzle.seams().walls(), puzzle.flipped().seams().walls())
  expect after.size == before.size and before.all(link => has_mirror_image(after, link))
}

test "a tack that could go to either side is mirrored, and so doesn't land on an item" {
  puzzle = Puzzle {
    ..puzzles[0],
    pattern: [:stitched([(0, 65), (0, 400)]), :hem(2, 0, -6, 6)],
    contents: [(:cup, 22, 72)],
    route: [],
  }

  expect fault_in(puzzle) is none and fault_in(puzzle.flipped()) is none
  expect fault_in(Puzzle { ..puzzle.flipped(), is_flipped: false }) == :item_on_seam
}

// Makes the same tugs on a bag and on its flip, and compares the two after every step.
fn expect_mirrored_play(puzzle: Puzzle) {
  flip = puzzle.flipped()
  var bag = Bag(puzzle.seams(), puzzle.items()), twin = Bag(flip.seams(), flip.items())
  for turn in 0..=puzzle.par() {
    while not bag.is_settled {
      bag.step()
      twin.step()
      expect twin.swing.tilt == -bag.swing.tilt and twin.is_settled == bag.is_settled
      for i, item in bag.items {
        expect twin.items[i].position == Vector(-item.position.x, item.position.y)
        expect twin.items[i].angle == -item.angle and twin.items[i].has_fallen == item.has_fallen
      }
    }

    if turn < puzzle.par() {
      expect bag.tug(puzzle.route[turn]) == twin.tug(flip.route[turn])
    }
  }
}

// Mirroring their points alone isn't enough for Rolling Hills or The Braid.
test "each of the sixteen is won by its flipped route, once it's flipped" {
  expect has_true_par(puzzles[each(0..puzzles.size)].flipped())
}

test "a flipped bag plays as an exact mirror image, whatever the tugs" {
  set_time_limit(120s)
  number = each(0..40)
  var puzzle = any_puzzle(number), rng = random.new(u64(number))
  zippers = puzzle.seams().zippers
  for _ in 0..5 {
    zipper = rng.below(zippers.size)
    puzzle.route.push(Tug(zipper, rng.below(zippers[zipper].last_notch() + 1)))
  }

  expect_mirrored_play(puzzle)
}

test "half a gram goes to the other side of a flipped bag" {
  // Three quarters of this marshmallow's 50 grams are on the right.
  expect_mirrored_play(Puzzle { ..puzzles[0], contents: [(:marshmallow, 9, 200)] })
}

test "an item that falls right on the loose end of an opening does the same in a flipped bag" {
  expect_mirrored_play(Puzzle {
    ..puzzles[0],
    pattern: [:zipped(2, 0, [(0, 300), (each(-100, 100), 300)]), :hem(2, 0, -6, 6)],
    contents: [(:apple, 0, 200)],
    route: [],
  })
}

test "an item that's lifted off a loose end does the same in a flipped bag" {
  contents = [(each(Kind.apple, Kind.pot), 0, 150), (Kind.marshmallow, 60, 490)]
  expect_mirrored_play(new_bag([:zipped(2, 0, [(0, 250), (150, 400)])], contents))
}
