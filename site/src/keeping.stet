// Keeps the shelf of made and received bags in the browser.
import storage
import ./attempt { Attempt, Source }
import ./puzzle { Puzzle, outcome_of }
import ./puzzles { puzzles }
import ./sewing { Fault, fault_in }
import ./shelf { OwnBag, Shelf }
import ./trial { has_true_par }

live saved = storage.slot("shelf", Shelf())

pub live bags = @saved.value.bags

pub fn own_bag(source: Source) -> OwnBag? {
  if source is :shelf(id) { @saved.value.get(id) } else { none }
}

// Returns none for a bag that has been deleted.
pub fn puzzle_of(source: Source) -> Puzzle? {
  if source is :stock(number) { puzzles[number] } else { own_bag(source)?.puzzle }
}

pub fn add_copy(original: Puzzle) -> Int { @saved.change(it => it.add_copy(original)) }
pub fn revise(id: Int, form: Puzzle) -> Fault? { @saved.change(it => it.revise(id, form)) }
pub fn set_form(id: Int, form: Puzzle) { @saved.change(it => it.set_form(id, form)) }
pub fn remove(id: Int) { @saved.change(it => it.remove(id)) }

pub fn receive(puzzle: Puzzle) -> Int {
  proved require fault_in(puzzle) is none and has_true_par(puzzle)

  @saved.change(it => it.receive(puzzle))
}

pub fn add_win(attempt: Attempt) {
  proved require outcome_of(attempt.bag) == :feast

  if attempt.source is :shelf(_) { @saved.change(it => it.add_win(attempt)) }
}
