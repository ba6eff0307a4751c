// Watches tumbles as a player would, and checks that none is called settled too soon. This goes by
// where the items are seen to be, and not by the counts that the bag keeps.
import random
import ./advice { every_tug }
import ./bag { Bag }
import ./item { Item, Kind }
import ./jumbles { jumble, new_bag }
import ./puzzle { Puzzle }
import ./sewing { fault_in }
import ./tumble { steps_a_second }

// The farthest that any item ranged in these frames, across or down.
fn widest_range(frames: [List<Item>]) -> F64 {
  var widest = 0.0
  for i in 0..frames[0].size {
    xs = frames.map(items => items[i].position.x).sorted()
    ys = frames.map(items => items[i].position.y).sorted()
    widest = max(widest, max(xs[xs.size - 1] - xs[0], ys[ys.size - 1] - ys[0]))
  }

  widest
}

fn expect_to_come_to_rest(edit bag: Bag) {
  var frames = List<List<Item>>()
  while not bag.is_settled {
    bag.step()
    frames.push(bag.items)
  }

  // If the bag wasn't still for the last half second, it has to have been trembling in place.
  if widest_range(frames[frames.size - steps_a_second / 2..]) > 1.0 {
    expect frames.size >= 15 * steps_a_second
    expect widest_range(frames[frames.size - 5 * steps_a_second..]) <= 20.0
  }
}

// Hangs the bag, and then makes random tugs.
fn watch(puzzle: Puzzle, tugs: Int) {
  expect fault_in(puzzle) is none
  var bag = Bag(puzzle.seams(), puzzle.items()), rng = random.new(5)
  expect_to_come_to_rest(edit bag)
  for _ in 0..tugs {
    choices = every_tug(bag)
    expect bag.tug(choices[rng.below(choices.size)])
    expect_to_come_to_rest(edit bag)
  }
}

// The melon makes the bag lean, so that the shelf is level when it rises by about 85.
test "however slowly something rolls along a shelf, the bag waits for it" {
  set_time_limit(120s)
  shelf = [(-200, 340), (200, 340 - each(65..=105))]
  watch(new_bag([:stitched(shelf)], [(each(Kind.all), 0, 130), (:melon, 120, 460)]), 0)
}

test "a crowded bag settles only once it's still, or is trembling in place" {
  set_time_limit(120s)
  watch(jumble(each(0..24)), 4)
}

test "a pile that only trembles is still stopped after fifteen seconds" {
  puzzle = Puzzle {
    name: "Jitters",
    tip: "",
    pattern: [
      :stitched([(-12, 496), (76, 485)]),
      :zipped(2, 5, [(232, 384), (-128, 270), (-126, 504), (94, 275)]),
      :zipped(4, 0, [(86, 240), (-88, 207)]),
      :hem(4, 9, -11, 11),
    ],
    contents: [
      (:marshmallow, -48, 167), (:apple, 144, 113), (:marshmallow, -164, 361), (:cup, 42, 447),
      (:apple, -9, 96),
    ],
    route: [],
  }

  var bag = Bag(puzzle.seams(), puzzle.items())
  expect_to_come_to_rest(edit bag)
  expect bag.steps_since_tug == 15 * steps_a_second
}
