// Checks the physics by what a player would see, mostly by playing the real bags.
import random
import ./advice { every_tug }
import ./bag { Bag }
import ./item { Kind }
import ./link { joints_along, links_between }
import ./puzzle { Puzzle, after_tug, outcome_of }
import ./puzzles { puzzles }
import ./samples { after_tugs, jumble, new_bag, puzzle_named }
import ./tugs { Tug }

fn expect_no_overlaps(bag: Bag) {
  inside = bag.items.filter(item => not item.has_fallen)
  for i, item in inside {
    expect bag.seams.walls().all(wall => wall.distance_to(item.position) >= item.radius())
    for other in inside[..i] {
      expect item.position.distance_to(other.position) > item.radius() + other.radius() - 2.0
    }
  }
}

// If a bag has really settled, setting it going again changes next to nothing.
fn expect_to_stay_put(bag: Bag) {
  var again = Bag(bag.seams, bag.items)
  again.settle()
  for i, item in bag.items {
    expect item.position.distance_to(again.items[i].position) < 2.0
  }
}

fn expect_at_rest(bag: Bag) {
  expect bag.settling.steps < 15 * steps_a_second
  expect_to_stay_put(bag)
}

test "however gentle the slope, what has settled on it stays put" {
  set_time_limit(120s)
  kind = each(Kind.all)
  slope = F64(each(0..=50)) / 1000.0
  push = each(0.0, 2.0, 10.0, 100.0)

  // The valley's sides and their loads are mirror images, so the bag hangs level.
  var valley = List<Link>(), items = List<Item>()
  for side in [-1.0, 1.0] {
    rim = Vector(side * 300.0, 400.0 - 300.0 * slope)
    valley.extend(links_between(joints_along([Vector(0, 400), rim])))
    position = Vector(side * 250.0, 397.0 - 250.0 * slope - F64(kind.width) / 2.0)
    items.push(Item { kind, position, velocity: Vector(-side * push, 0) })
  }

  var bag = Bag(Seams(valley, []), items)
  bag.settle()
  expect_to_stay_put(bag)
}

test "after any tugs, things are at rest, don't overlap, and have only left if they fit the hem" {
  set_time_limit(120s)
  var bag = puzzles[each(0..puzzles.size)].hang(), rng = random.new(u64(each(1..=3)))
  hem = bag.seams.zippers[bag.seams.zippers.size - 1]
  for _ in 0..15 {
    tugs = every_tug(bag)
    bag = after_tugs(bag, [tugs[rng.below(tugs.size)]])
    expect_no_overlaps(bag)
    expect_at_rest(bag)
    expect bag.items.all(item => not item.has_fallen or item.kind.width <= 25 * hem.span)
  }
}

// The length of each straight line between two shut links that `path` goes across, up to `longest`.
fn gaps_passed(walls: [Link], path: Link, longest: F64) -> List<F64> {
  near = walls.filter(wall => wall.distance_to(path.from) < longest)
  var lengths = List<F64>()
  for end in near.flat_map(wall => [wall.from, wall.to]) {
    for wall in near {
      gap = Link { from: end, to: wall.nearest_to(end) }
      length = gap.from.distance_to(gap.to)
      if length < longest and gap.crosses(path) { lengths.push(length) }
    }
  }

  lengths
}

// The rule of gaps is only checked on an open link, and a way can be narrowest somewhere else.
test "nothing gets between any two shut places that are closer than it is wide" {
  set_time_limit(120s)
  puzzle = puzzles[each(0..puzzles.size)]
  var bag = puzzle.hang(), rng = random.new(2), passes = 0
  for turn in 0..12 {
    tugs = every_tug(bag)
    were_shut = bag.seams.walls()
    expect bag.tug(
      if turn < puzzle.par() { puzzle.route[turn] } else { tugs[rng.below(tugs.size)] }
    )
    walls = bag.seams.walls()

    // An item that a zipper has just shut on has to be squeezed out one way or the other.
    just_shut = walls.filter(wall => not were_shut.has(wall))
    are_pinched =
      bag.items.map(it => just_shut.any(wall => wall.distance_to(it.position) < it.radius()))
    while not bag.is_settled {
      before = bag.items.map(item => item.position)
      bag.step()
      for i, item in bag.items {
        if are_pinched[i] or item.position == before[i] { continue }
        for gap in gaps_passed(walls, Link { from: before[i], to: item.position }, 101.0) {
          expect gap >= F64(item.kind.width)
          passes += 1
        }
      }
    }
  }

  expect passes > 0
}

// Steps until the bag settles. An item that starts with a wall in it is let off until it's clear.
fn expect_no_tight_passes(edit bag: Bag) {
  walls = bag.seams.walls()
  var are_pinched = List.filled(bag.items.size, true)
  while not bag.is_settled {
    before = copy bag.items
    bag.step()
    for i, item in before {
      path = Link { from: item.position, to: bag.items[i].position }
      if are_pinched[i] and walls.all(wall => wall.distance_to(path.from) >= item.radius()) {
        are_pinched[i] = false
      }

      if are_pinched[i] or path.from == path.to { continue }
      expect gaps_passed(walls, path, F64(item.kind.width)).is_empty()
    }
  }
}

test "the weight of a pile doesn't force a cup through a gap of 20, as a made bag is hung" {
  puzzle = Puzzle {
    name: "Logjam",
    tip: "",
    pattern: [
      :zipped(3, 5, [(-12, 101), (194, 359)]),
      :stitched([(-6, 143), (173, 494)]),
      :zipped(4, 3, [(129, 298), (-159, 209), (-65, 294), (2, 208), (-228, 190)]),
      :stitched([(64, 413), (128, 116), (157, 454), (185, 284)]),
      :stitched([(-30, 482), (-136, 186)]),
      :stitched([(-163, 92), (-18, 465), (51, 330)]),
      :zipped(2, 1, [(-27, 147), (44, 225)]),
      :hem(4, 7, -11, 11),
    ],
    contents: [
      (:kettle, -136, 442), (:kettle, 163, 184), (:cup, 64, 484), (:apple, -3, 451),
      (:melon, -188, 371), (:cup, -10, 76), (:cup, 62, 153), (:cup, -97, 390), (:cup, 90, 115),
      (:kettle, -64, 119), (:cup, -73, 474), (:cup, 200, 234), (:marshmallow, 93, 405),
      (:cup, -36, 323), (:apple, -7, 371), (:kettle, -168, 239),
    ],
    route: [],
  }

  var bag = Bag(puzzle.seams(), puzzle.items())
  expect_no_tight_passes(edit bag)
}

test "in a made bag too, nothing gets through a gap that's narrower than it is" {
  set_time_limit(120s)
  puzzle = jumble(each(0..24))
  var bag = Bag(puzzle.seams(), puzzle.items()), rng = random.new(3)
  for _ in 0..5 {
    expect_no_tight_passes(edit bag)
    tugs = every_tug(bag)
    expect bag.tug(tugs[rng.below(tugs.size)])
  }
}

test "a marshmallow that's pinched where two zippers cross is squeezed back out" {
  bag = after_tugs(puzzle_named("Patchwork").hang(), [Tug(2, 3), Tug(2, each(0, 7))])
  expect_no_overlaps(bag)
  expect_at_rest(bag)
}

// Whether a tug would shut a link inside an item that has a different seam close by.
fn pinches_in_a_corner(bag: Bag, tug: Tug) -> Bool {
  var tugged = copy bag
  expect tugged.tug(tug)
  own = bag.seams.zippers[tug.zipper].links
  walls = tugged.seams.walls()
  bag.items.any(item => {
    near = walls.filter(wall => wall.distance_to(item.position) < item.radius() + 12.0)
    near.any(wall => wall.distance_to(item.position) < item.radius())
      and near.any(wall => not own.has(wall))
  })
}

test "a zipper that shuts on an item in a corner leaves nothing sunk" {
  set_time_limit(5m)
  var pinches = 0
  for puzzle in puzzles {
    start = puzzle.hang()
    for bag in [start] + every_tug(start).filter_map(tug => after_tug(start, tug)) {
      for tug in every_tug(bag).filter(it => pinches_in_a_corner(bag, it)) {
        expect_no_overlaps(after_tugs(bag, [tug]))
        pinches += 1
      }
    }
  }

  // Otherwise this could pass by finding nothing to try.
  expect pinches >= 500
}

// In each of these, something lies almost still for a while, and then rolls on.
test "a bag doesn't settle while something is creeping, or is about to roll" {
  cases: List<(Text, List<Tug>)> = [
    ("Mind the Kettle", [Tug(0, 1), Tug(0, 14)]),
    ("Inside Pocket", [Tug(1, 2), Tug(2, 3), Tug(2, 2)]),
    ("Starfish", [Tug(3, 0), Tug(3, 8)]),
    ("Starfish", [Tug(1, 6), Tug(3, 5), Tug(3, 4)]),
    ("Raccoon-Proof", [Tug(3, 7), Tug(1, 17)]),
    ("Raccoon-Proof", [Tug(0, 9), Tug(1, 17), Tug(3, 6)]),
  ]

  (name, tugs) = cases[each(0..cases.size)]
  expect_at_rest(after_tugs(puzzle_named(name).hang(), tugs))
}

test "a marshmallow that crawls toward an opening isn't left to fall at the next tug" {
  cases: List<(Text, List<Tug>)> = [
    (
      "Midnight Snack",
      [Tug(0, 6), Tug(1, 8), Tug(1, 10), Tug(1, 9), Tug(1, 0), Tug(0, 9), Tug(0, 8)],
    ),
    ("Fishhook", [Tug(0, 13), Tug(0, 14), Tug(2, 9), Tug(1, 13)]),
  ]

  (name, tugs) = cases[each(0..cases.size)]
  expect_at_rest(after_tugs(puzzle_named(name).hang(), tugs))
}

test "something that drops into an opening's loose end doesn't hang there" {
  kind = each(Kind.cup, Kind.apple, Kind.kettle, Kind.pot, Kind.melon)
  zipper = [(0, 250), (150, 400)]
  puzzle = new_bag([:zipped(2, 0, zipper)], [(kind, 0, 150), (:marshmallow, 60, 490)])
  var bag = Bag(puzzle.seams(), puzzle.items())
  while not bag.is_settled {
    from = bag.items[0].position
    bag.step()
    path = Link { from, to: bag.items[0].position }
    expect kind == :cup or not bag.seams.zippers[0].links.any(link => link.crosses(path))
  }

  expect bag.items[0].position.y > 470.0 and not bag.items[0].has_fallen
  expect_no_overlaps(bag)
}

test "something that only brushes past a loose end isn't turned aside" {
  contents = [(Kind.apple, -10, 150), (Kind.marshmallow, -60, 490)]
  beside_zipper = new_bag([:zipped(2, 0, [(0, 250), (150, 250)])], contents)
  expect beside_zipper.hang().items == new_bag([], contents).hang().items
}

test "an apple that's lifted off a level opening rests on both sliders, through tugs of the hem" {
  var bag = new_bag([:zipped(2, 0, [(-15, 250), (150, 250)])], [(:apple, 0, 150)]).hang()
  for notch in [5, 9] {
    bag = after_tugs(bag, [Tug(1, notch)])
    apple = bag.items[0].position
    expect apple.y < 250.0
    for x in [-15.0, 35.0] {
      expect apple.distance_to(Vector(x, 250)).is_near(29.0 + 3.0, 0.1)
    }
  }
}

test "an upright zipper that shuts on a marshmallow pushes it aside, the other way if flipped" {
  puzzle = new_bag([:zipped(2, 0, [(0, 300), (0, 500)])], [(:marshmallow, 0, 200)])
  shut = Tug(0, 6)
  bag = after_tugs(puzzle.hang(), [shut])
  twin = after_tugs(puzzle.flipped().hang(), [shut])
  place = bag.items[0].position
  expect place.y > 500.0 and place.x.abs() > 18.0 and not bag.items[0].has_fallen
  expect twin.items[0].position == Vector(-place.x, place.y)
  expect every_tug(bag).any(tug => after_tug(bag, tug) is some(end) and outcome_of(end) == :feast)
}

fn rounded(place: Vector) -> Vector { Vector(place.x.round(), place.y.round()) }

test "an upright zipper that was sewn upward also pushes a marshmallow to the right" {
  start = new_bag([:zipped(2, 6, [(0, 500), (0, 300)])], [(:marshmallow, 0, 200)]).hang()
  bag = after_tugs(start, [Tug(0, 0)])
  expect rounded(bag.items[0].position) == Vector(20, 517)
}

test "an apple that has been lifted off an opening rests on its sliders wherever they go" {
  contents = [(Kind.apple, 0, 150), (Kind.marshmallow, 60, 490)]
  var bag = new_bag([:zipped(2, 0, [(-15, 250), (150, 250)])], contents).hang()
  expect rounded(bag.items[0].position) == Vector(10, 230)
  for (notch, place) in [(4, Vector(110, 230)), (0, Vector(77, 500))] {
    bag = after_tugs(bag, [Tug(0, notch)])
    expect rounded(bag.items[0].position) == place
  }
}
