import ./puzzle { after_tug }
import ./puzzles { puzzles }

test "following the hints wins every bag at par" {
  set_time_limit(120s)
  puzzle = puzzles[each(0..puzzles.size)]
  var bag = puzzle.hang()
  for _ in 0..puzzle.par() {
    expect outcome_of(bag) == :undecided
    :make(tug) = advise(bag, puzzle.solution()) else panic("there was no hint")
    bag = after_tug(bag, tug) else panic("the tug was refused")
  }

  expect outcome_of(bag) == :feast
}
