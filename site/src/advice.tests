import ./puzzle { after_tug }
import ./puzzles { puzzles }
import ./samples { after_tugs, slow_cup }

test "following the hints wins every bag at par" {
  set_time_limit(120s)
  puzzle = puzzles[each(0..puzzles.size)]
  var bag = puzzle.hang()
  for _ in 0..puzzle.par() {
    expect outcome_of(bag) == :undecided
    :make(tug) = advise(bag, puzzle.route) else panic("there was no hint")
    bag = after_tugs(bag, [tug])
  }

  expect outcome_of(bag) == :feast
}

test "off the known route, a hint still finds a tug that wins" {
  // With no route to go by, the first bag has no hint until it's one tug from a win.
  start = puzzles[0].hang()
  expect advise(start, []) == :go_back
  bag = after_tugs(start, [Tug(0, 9)])
  :make(tug) = advise(bag, []) else panic("there was no hint")
  expect after_tug(bag, tug) is some(end) and outcome_of(end) == :feast
}

test "after any first tug, hints either say to go back or lead all the way to a win" {
  set_time_limit(120s)
  puzzle = puzzles[each(0..6)]
  start = puzzle.hang()
  for first in every_tug(start) {
    var bag = after_tugs(start, [first])
    var followed = 0
    while outcome_of(bag) == :undecided and advise(bag, puzzle.route) is :make(tug) {
      bag = after_tugs(bag, [tug])
      followed += 1
      expect followed <= puzzle.par()
    }

    expect followed == 0 or outcome_of(bag) == :feast
  }
}

test "a hint isn't fooled by a cup that's slow to fall out" {
  start = slow_cup(180).hang()
  expect soon_empties(start, Tug(1, 5))
  expect advise(start, [Tug(1, 5)]) != :make(Tug(1, 5))
}
