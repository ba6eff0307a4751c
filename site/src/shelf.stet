// The bags that the player has made or received, each with its own record.
import json { Json }
import ./attempt { Attempt }
import ./puzzle { Puzzle, outcome_of }
import ./sewing { Fault, fault_in }
import ./trial { has_true_par, highest_par }

pub type Origin = made | received(best: Int?)
pub Origin is Json

pub data OwnBag { key id: Int, puzzle: Puzzle, origin: Origin }
pub OwnBag is Json

// A maker's shortest win is the par, so the two come and go together.
pub fn OwnBag.best(self) -> Int? {
  match @origin {
    :made => if @puzzle.is_draft() { none } else { @puzzle.par() }
    :received(best) => best
  }
}

// An id is never used twice, so a raid that outlives its bag can't be taken for another's.
pub type Shelf { pub readonly bags: List<OwnBag> = [], next_id: Int = 0 }
  claim every bag in @bags { bag.id < @next_id }

  // allow(slow-guard): this is the player's own, and the browser has room for only a few thousand.
  claim every later in 0..@bags.size {
    every earlier in 0..later { @bags[earlier].id != @bags[later].id }
  }
  claim every method { @next_id >= old @next_id }

pub Shelf is Json

pub fn Shelf.new() -> Shelf { Shelf {} }

pub fn Shelf.get(self, id: Int) -> OwnBag? { @bags.first_where(bag => bag.id == id) }

fn Shelf.add(edit self, puzzle: Puzzle, origin: Origin) -> Int {
  @bags.push(OwnBag { id: @next_id, puzzle, origin })
  @next_id += 1
  @next_id - 1
}

// Returns the id of a new draft.
pub fn Shelf.add_copy(edit self, original: Puzzle) -> Int {
  spec draft = Puzzle { ..original, route: [] }
  claim @bags == old @bags + [OwnBag { id: result, puzzle: draft, origin: :made }]
  claim every bag in old @bags { bag.id != result }

  @add(original.as_draft(), :made)
}

// Returns the bag's id, which is the same each time that it's received.
pub fn Shelf.receive(edit self, puzzle: Puzzle) -> Int {
  proved require fault_in(puzzle) is none and has_true_par(puzzle)
  spec is_known = any bag in old @bags { bag.origin != :made and bag.puzzle == puzzle }
  claim if is_known {
    @bags == old @bags
  } else {
    @bags == old @bags + [OwnBag { id: result, puzzle, origin: :received(none) }]
  }

  claim any bag in @bags {
    bag.id == result and bag.origin != :made and bag.puzzle == puzzle
  }

  for bag in @bags {
    if bag.origin != :made and bag.puzzle == puzzle { return bag.id }
  }

  @add(puzzle, :received(none))
}

// Gives a made bag a new form, unless that breaks a rule.
pub fn Shelf.revise(edit self, id: Int, form: Puzzle) -> Fault? {
  claim result == fault_in(form)
  claim if result is not none {
    @bags == old @bags
  } else {
    takes_form(id, Puzzle { ..form, route: [] }, old @bags, @bags)
  }

  if fault_in(form) is some(fault) { return fault }
  @set_form(id, form.as_draft())
  none
}

// Every change of form ends here. `revise` first checks it and makes it a draft, while the forms of
// Undo, Redo and Flip come straight here, with routes of their own.
pub fn Shelf.set_form(edit self, id: Int, form: Puzzle) {
  claim takes_form(id, form, old @bags, @bags)

  @bags = @bags.map(bag => {
    if bag.id != id or bag.origin != :made { return bag }
    route = if form.is_made_like(bag.puzzle) { bag.puzzle.route } else { form.route }
    OwnBag { ..bag, puzzle: Puzzle { ..form, route } }
  })
}

// No other bag changes, and nor does a received one. A bag keeps its route, and so its par and its
// record, just if it's still sewn and packed the same.
spec fn takes_form(id: Int, form: Puzzle, before: [OwnBag], after: [OwnBag]) -> Bool {
  after.size == before.size and every i, bag in before {
    if bag.id != id or bag.origin != :made {
      after[i] == bag
    } else if form.is_made_like(bag.puzzle) {
      after[i] == OwnBag { ..bag, puzzle: Puzzle { ..bag.puzzle, name: form.name, tip: form.tip } }
    } else {
      after[i] == OwnBag { ..bag, puzzle: form }
    }
  }
}

// A win counts only for the very bag that was played, which may since have been changed or deleted.
pub fn Shelf.add_win(edit self, attempt: Attempt) {
  proved require outcome_of(attempt.bag) == :feast
  claim @bags.size == (old @bags).size
  claim every i, bag in old @bags {
    is_played = attempt.source == :shelf(bag.id) and attempt.puzzle.is_made_like(bag.puzzle)
    if is_played { counts_win(bag, @bags[i], attempt) } else { @bags[i] == bag }
  }

  @bags = @bags.map(bag => after_win(bag, attempt))
}

spec fn counts_win(before: OwnBag, after: OwnBag, win: Attempt) -> Bool {
  fewest = min(win.tugs, before.best() else win.tugs)
  if before.origin != :made {
    return after.id == before.id and after.puzzle == before.puzzle and after.best() == fewest
  }

  is_new_par = win.tugs <= 12 and (before.puzzle.is_draft() or win.tugs < before.puzzle.par())
  after.id == before.id
    and after.origin == :made
    and after.puzzle
      == Puzzle { ..before.puzzle, route: if is_new_par { win.plan } else { before.puzzle.route } }
}

fn after_win(bag: OwnBag, win: Attempt) -> OwnBag {
  if win.source != :shelf(bag.id) or not win.puzzle.is_made_like(bag.puzzle) { return bag }
  if bag.best() is some(best) and best <= win.tugs { return bag }
  if bag.origin != :made { return OwnBag { ..bag, origin: :received(win.tugs) } }
  if win.tugs > highest_par { return bag }
  OwnBag { ..bag, puzzle: Puzzle { ..bag.puzzle, route: win.plan } }
}

pub fn Shelf.remove(edit self, id: Int) {
  claim @bags == (old @bags).filter(bag => bag.id != id)

  @bags = @bags.filter(bag => bag.id != id)
}
