// The bags that the tests share, and a way to play them without a page.
import random
import ./bag { Bag }
import ./item { Kind }
import ./pattern { Piece }
import ./puzzle { Puzzle, after_tug }
import ./puzzles { puzzles }
import ./sewing { fault_in }
import ./tugs { Tug }

// The bag once it has settled after each of these in turn. None may be refused.
pub fn after_tugs(take bag: Bag, plan: [Tug]) -> Bag {
  for tug in plan { bag = after_tug(bag, tug) else panic("the tug was refused") }
  bag
}

pub fn puzzle_named(name: Str) -> Puzzle {
  puzzles.first_where(it => it.name == name) else panic("there's no such bag")
}

// The sixteen, and then made bags.
pub fn any_puzzle(number: Int) -> Puzzle { puzzles.get(number) else jumble(number) }

// A new bag with these seams and items added, and its hem as it comes.
pub fn new_bag(seams: [Piece], contents: [(Kind, Int, Int)]) -> Puzzle {
  Puzzle { name: "My bag", tip: "", pattern: seams + [:hem(3, 0, -8, 8)], contents, route: [] }
}

// The right-hand cup, which is packed at `x`, rolls very slowly toward the zipper's opening.
pub fn slow_cup(x: Int) -> Puzzle {
  new_bag(
    [:zipped(2, 2, [(-220, 350), (220, 340)])],
    [(:cup, -200, 300), (:cup, x, 300), (:marshmallow, 0, 500)],
  )
}

// One marshmallow rolls slowly out of the bag as it's hung.
pub fn slow_spill() -> Puzzle {
  var puzzle = new_bag(
    [:zipped(2, 6, [(-220, 330), (220, 320)])],
    [(:marshmallow, -190, 200), (:marshmallow, 170, 240)],
  )

  puzzle.pattern[1] = :hem(4, 2, -8, 8)
  puzzle
}

// This keeps the rules for sewing, but is far more crowded and tangled than the sixteen.
pub fn jumble(seed: Int) -> Puzzle {
  var rng = random.new(u64(seed))
  var puzzle = Puzzle {
    name: "Jumble",
    tip: "",
    pattern: [:hem(2 + rng.below(3), rng.below(19), -11, 11)],
    contents: [],
    route: [],
  }

  for turn in 0..170 {
    var spots = List<(Int, Int)>(), next = copy puzzle
    for _ in 0..2 + rng.below(2) * rng.below(4) {
      spots.push((rng.below(480) - 240, 40 + rng.below(500)))
    }

    if turn >= 20 {
      next.contents.push((Kind.all[rng.below(6)], spots[0].0, spots[0].1))
    } else if turn % 2 == 0 {
      next.pattern.insert(0, :stitched(spots))
    } else {
      next.pattern.insert(0, :zipped(2 + rng.below(3), rng.below(6), spots))
    }

    if fault_in(next) is none { puzzle = next }
  }

  puzzle
}
