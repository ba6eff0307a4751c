// Watches tumbles as a player would, and checks that each ends with everything at rest. This goes
// by where the items are seen to be, and not by the counts that the bag keeps.
import random
import ./advice { every_tug }
import ./bag { Bag }
import ./item { Kind }
import ./pattern { Piece, links_of }
import ./puzzle { Puzzle, after_tug }
import ./samples { jumble, new_bag }
import ./sewing { fault_in }
import ./tugs { Tug }
import ./tumble { seam_radius }

// The farthest that any item ranged in these frames, across or down.
fn widest_range(frames: [List<Item>]) -> F64 {
  var widest = 0.0
  for i in 0..frames[0].size {
    xs = frames.map(items => items[i].position.x).sorted()
    ys = frames.map(items => items[i].position.y).sorted()
    widest = max(widest, max(xs[xs.size - 1] - xs[0], ys[ys.size - 1] - ys[0]))
  }

  widest
}

// The way that each thing which touches an item pushes it. Only what's drawn counts: shut links,
// sliders and other items.
fn pushes_on(bag: Bag, item: Item) -> List<Vector> {
  center = item.position
  var solids = bag.seams.walls().map(wall => (wall.nearest_to(center), seam_radius))
  for zipper in bag.seams.zippers {
    for place in [zipper.notch, zipper.notch + zipper.span] {
      solids.push((zipper.point_at(F64(place)), seam_radius))
    }
  }

  for other in bag.items {
    if not other.has_fallen { solids.push((other.position, other.radius())) }
  }

  solids.filter_map(((place, radius)) => {
    distance = place.distance_to(center)
    if 0.0 < distance < item.radius() + radius + 0.6 { (center - place) / distance } else { none }
  })
}

// It lies on something that's nearly level, or between two things that together push it up.
fn is_held_up(bag: Bag, item: Item) -> Bool {
  up = -bag.down()
  pushes = pushes_on(bag, item)
  (lefts, rights) =
    (pushes.filter(it => up.cross(it) < 0.0), pushes.filter(it => up.cross(it) > 0.0))
  pushes.any(it => it.dot(up) > 0.995)
    or lefts.any(left => rights.any(right => left.cross(right) > -0.1))
}

fn is_anything_in_a_seam(bag: Bag) -> Bool {
  bag.items.any(item => not item.has_fallen and item.is_cut_by(bag.seams.walls()))
}

fn expect_to_come_to_rest(edit bag: Bag) {
  var frames = List<List<Item>>()
  while not bag.is_settled {
    bag.step()
    frames.push(bag.items)
  }

  // If the bag wasn't still for the last half second, it has to have been trembling in place.
  if widest_range(frames[frames.size - steps_a_second / 2..]) > 1.0 {
    expect frames.size >= 15 * steps_a_second
    expect widest_range(frames[frames.size - 5 * steps_a_second..]) <= 20.0
    return
  }

  // What's jammed into a seam is held there by the jam.
  for item in bag.items.filter(it => not it.has_fallen) {
    expect is_held_up(bag, item)
      or (is_anything_in_a_seam(bag) and not pushes_on(bag, item).is_empty())
  }
}

// Hangs the bag, and then makes random tugs.
fn watch(puzzle: Puzzle, tugs: Int) {
  expect fault_in(puzzle) is none
  var bag = Bag(puzzle.seams(), puzzle.items()), rng = random.new(5)
  expect_to_come_to_rest(edit bag)
  for _ in 0..tugs {
    choices = every_tug(bag)
    expect bag.tug(choices[rng.below(choices.size)])
    expect_to_come_to_rest(edit bag)
  }
}

// The melon makes the bag lean, so that the shelf is level when it rises by about 85.
test "however slowly something rolls along a shelf, the bag waits for it" {
  set_time_limit(120s)
  shelf = [(-200, 340), (200, 340 - each(65..=105))]
  watch(new_bag([:stitched(shelf)], [(each(Kind.all), 0, 130), (:melon, 120, 460)]), 0)
}

test "whatever falls on an opening's loose end comes to rest on something solid" {
  set_time_limit(120s)
  far_end = each((150, 250), (150, 400), (30, 400), (-150, 270), (-130, 200))
  (span, is_reversed) = (each(2, 3), each(false, true))
  var zipper: Piece = :zipped(span, 0, [(0, 250), far_end])
  if is_reversed {
    zipper = :zipped(span, links_of(zipper).size - span, [far_end, (0, 250)])
  }

  item = (each(Kind.cup, Kind.apple, Kind.pot), 12 * each(-3..=3), 130)
  watch(new_bag([zipper], [item, (:marshmallow, 60, 490)]), 2)
}

fn inner_tugs(bag: Bag) -> List<Tug> {
  every_tug(bag).filter(tug => tug.zipper != bag.seams.zippers.size - 1)
}

// Each bag hangs level, so things fall straight down the line of a zipper.
test "however squarely a zipper shuts on something, it's left clear of the teeth, and held up" {
  set_time_limit(120s)
  (down, up) = ([(0, 300), (0, 450)], [(0, 450), (0, 300)])
  kind = each(Kind.marshmallow, Kind.apple, Kind.pot)
  span = each(2, 4)
  puzzle = each(
    new_bag([:zipped(span, 0, down)], [(kind, 0, 200)]),
    new_bag([:zipped(span, 6 - span, up)], [(kind, 0, 200), (:cup, 0, 120)]),
    new_bag([:zipped(span, 0, down), :zipped(span, 6 - span, up)], [(kind, 0, 200)]),
    new_bag([:zipped(span, 0, [(90, 250), (90, 400)])], [(kind, 90, 180), (kind, -90, 180)]),
  )

  expect fault_in(puzzle) is none
  start = (if each(false, true) { puzzle.flipped() } else { puzzle }).hang()
  for before in [start] + inner_tugs(start).filter_map(tug => after_tug(start, tug)) {
    for tug in inner_tugs(before) {
      var bag = copy before
      expect bag.tug(tug)
      expect_to_come_to_rest(edit bag)
      expect not is_anything_in_a_seam(bag)
    }
  }
}

test "a crowded bag settles only once it's still, or is trembling in place" {
  set_time_limit(120s)
  watch(jumble(each(0..24)), 4)
}

test "a pile that only trembles is still stopped after fifteen seconds" {
  puzzle = Puzzle {
    name: "Jitters",
    tip: "",
    pattern: [
      :stitched([(-12, 496), (76, 485)]),
      :zipped(2, 5, [(232, 384), (-128, 270), (-126, 504), (94, 275)]),
      :zipped(4, 0, [(86, 240), (-88, 207)]),
      :hem(4, 9, -11, 11),
    ],
    contents: [
      (:marshmallow, -48, 167), (:apple, 144, 113), (:marshmallow, -164, 361), (:cup, 42, 447),
      (:apple, -9, 96),
    ],
    route: [],
  }

  var bag = Bag(puzzle.seams(), puzzle.items())
  expect_to_come_to_rest(edit bag)
  expect bag.settling.steps == 15 * steps_a_second
}
