// Keeps the player's records in the browser.
import storage
import ./attempt { Attempt }
import ./puzzle { Puzzle, outcome_of }
import ./puzzles { puzzles }
import ./records { Records, stars_for }

live saved = storage.slot("records", Records())

pub live total_stars = puzzles.sum(puzzle => stars(puzzle))
pub live first_unraided = puzzles.find_where(puzzle => best(puzzle) is none)

pub fn best(puzzle: Puzzle) -> Int? { @saved.value.fewest_tugs.get(puzzle.name) }

pub fn stars(puzzle: Puzzle) -> Int {
  best(puzzle).map(tugs => stars_for(tugs, puzzle.par())) else 0
}

pub fn add_win(attempt: Attempt) {
  proved require outcome_of(attempt.bag) == :feast

  if attempt.source is :stock(_) { @saved.change(it => it.add_win(attempt)) }
}
