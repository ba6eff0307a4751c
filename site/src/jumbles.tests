// Bags that keep the rules for sewing, but are far more crowded and tangled than the sixteen.
import random
import ./item { Kind }
import ./puzzle { Puzzle }
import ./sewing { fault_in }

pub fn jumble(seed: Int) -> Puzzle {
  var rng = random.new(u64(seed))
  var puzzle = Puzzle {
    name: "Jumble",
    tip: "",
    pattern: [:hem(2 + rng.below(3), rng.below(19), -11, 11)],
    contents: [],
    route: [],
  }

  for turn in 0..170 {
    var spots = List<(Int, Int)>(), next = copy puzzle
    for _ in 0..2 + rng.below(2) * rng.below(4) {
      spots.push((rng.below(480) - 240, 40 + rng.below(500)))
    }

    if turn >= 20 {
      next.contents.push((Kind.all[rng.below(6)], spots[0].0, spots[0].1))
    } else if turn % 2 == 0 {
      next.pattern.insert(0, :stitched(spots))
    } else {
      next.pattern.insert(0, :zipped(2 + rng.below(3), rng.below(6), spots))
    }

    if fault_in(next) is none { puzzle = next }
  }

  puzzle
}
