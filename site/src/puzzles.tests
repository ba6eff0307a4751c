import ./advice { every_tug }
import ./bag { Bag, Tug }
import ./puzzle { after_tug, outcome_of }

fn can_win_within(bag: Bag, tugs: Int) -> Bool {
  if tugs == 0 or outcome_of(bag) != :undecided { return outcome_of(bag) == :feast }
  for tug in every_tug(bag) {
    if after_tug(bag, tug) is some(next) and can_win_within(next, tugs - 1) { return true }
  }

  false
}

expect Set.of(puzzles.map(puzzle => puzzle.name)).size == puzzles.size

// The raccoon counts on this, to know where to wait.
expect puzzles.all(puzzle => puzzle.pattern.last() is some(:hem(_, _, _, _)))

test "each bag starts full and still, and its route wins on the last tug" {
  puzzle = puzzles[each(0..puzzles.size)]
  var bag = puzzle.hang()
  expect bag.is_settled and not bag.items.any(item => item.has_fallen)
  for tug in puzzle.solution() {
    expect outcome_of(bag) == :undecided
    bag = after_tug(bag, tug) else panic("the tug was refused")
  }

  expect outcome_of(bag) == :feast
}

test "a par of up to three can't be beaten" {
  set_time_limit(5m)
  expect can_win_within(puzzles[0].hang(), 2)
  for puzzle in puzzles {
    if puzzle.par() <= 3 { expect not can_win_within(puzzle.hang(), puzzle.par() - 1) }
  }
}

test "dropping a pot loses the raid" {
  bag = after_tug(puzzles[2].hang(), Tug { zipper: 0, notch: 11 }) else panic("it was refused")
  expect outcome_of(bag) == :caught
}

test "marshmallows don't jam in an arch over a gap that they fit" {
  dropped = after_tug(puzzles[0].hang(), Tug { zipper: 0, notch: each(8, 9) }) else panic("refused")
  emptied = after_tug(dropped, Tug { zipper: 1, notch: each(1, 2) }) else panic("refused")
  expect outcome_of(emptied) == :feast
}
