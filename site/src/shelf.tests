import ./puzzles { puzzles }
import ./tugs { Tug }

const short_win: List<Tug> = [Tug(0, 8), Tug(1, 1)]
const without_pot = Puzzle { ..puzzles[0], contents: puzzles[0].contents[1..], route: [] }

// Wins Midnight Snack after some tugs that do nothing.
fn slow_win(tugs: Int) -> List<Tug> { List.filled_by(tugs - 2, i => Tug(1, 9 - i % 2)) + short_win }

fn bag_in(shelf: Shelf, id: Int) -> OwnBag { shelf.get(id) else panic("there's no such bag") }

fn played(shelf: Shelf, id: Int, plan: [Tug]) -> Attempt {
  var attempt = Attempt(:shelf(id), bag_in(shelf, id).puzzle)
  for tug in plan {
    expect attempt.tug(tug)
    while not attempt.bag.is_settled { attempt.step() }
  }

  attempt
}

fn count(edit shelf: Shelf, attempt: Attempt) {
  if outcome_of(attempt.bag) != :feast { panic("it wasn't won") }
  shelf.add_win(attempt)
}

fn win(edit shelf: Shelf, id: Int, plan: [Tug]) {
  attempt = played(shelf, id, plan)
  count(edit shelf, attempt)
}

fn receive(edit shelf: Shelf, puzzle: Puzzle) -> Int {
  if fault_in(puzzle) is not none or not has_true_par(puzzle) { panic("it would be refused") }
  shelf.receive(puzzle)
}

test "a copy is a draft that plays exactly as its original does" {
  original = puzzles[each(0..puzzles.size)]
  var shelf = Shelf()
  id = shelf.add_copy(original)
  expect bag_in(shelf, id).puzzle.is_draft() and bag_in(shelf, id).best() is none
  expect bag_in(shelf, id).puzzle.hang() == original.hang()
  win(edit shelf, id, original.route)
  expect bag_in(shelf, id).puzzle == original
}

test "a maker's par is the shortest win of at most twelve tugs" {
  var shelf = Shelf()
  id = shelf.add_copy(puzzles[0])
  win(edit shelf, id, slow_win(13))
  expect bag_in(shelf, id).puzzle.is_draft() and bag_in(shelf, id).best() is none
  for (tugs, par) in [(12, 12), (3, 3), (4, 3), (2, 2)] {
    win(edit shelf, id, slow_win(tugs))
    expect bag_in(shelf, id).puzzle.route == slow_win(par) and bag_in(shelf, id).best() == par
    expect has_true_par(bag_in(shelf, id).puzzle)
  }
}

test "a received bag is kept once, keeps its par, and can't be revised" {
  sent = Puzzle { ..puzzles[0], route: slow_win(3) }
  var shelf = Shelf()
  id = receive(edit shelf, sent)
  for (tugs, best) in [(13, 13), (2, 2), (3, 2)] {
    win(edit shelf, id, slow_win(tugs))
    expect receive(edit shelf, sent) == id and shelf.revise(id, without_pot) is none
    expect shelf.bags == [OwnBag { id, puzzle: sent, origin: :received(best) }]
  }
}

test "a win counts only for the bag that was played, as it was then" {
  var shelf = Shelf()
  (first, twin) = (shelf.add_copy(puzzles[0]), shelf.add_copy(puzzles[0]))
  attempt = played(shelf, twin, short_win)
  if each(true, false) {
    expect shelf.revise(twin, without_pot) is none
  } else {
    shelf.remove(twin)
    _ = shelf.add_copy(puzzles[0])
  }

  count(edit shelf, attempt)
  expect shelf.bags.size == 2 and shelf.bags.all(bag => bag.puzzle.is_draft())
  win(edit shelf, first, short_win)
  expect shelf.bags.map(bag => bag.best()) == [some(2), none]
}

test "a new name loses nothing, and a form that breaks a rule changes nothing" {
  var shelf = Shelf()
  id = shelf.add_copy(puzzles[0])
  win(edit shelf, id, short_win)
  expect shelf.revise(id, Puzzle { ..puzzles[0], name: "Supper", route: [] }) is none
  expect shelf.revise(id, Puzzle { ..without_pot, name: "" }) == :bad_name
  expect bag_in(shelf, id).puzzle == Puzzle { ..puzzles[0], name: "Supper" }
}

test "any other change makes a draft, even if the new form comes with the old route" {
  var shelf = Shelf()
  id = shelf.add_copy(puzzles[0])
  win(edit shelf, id, short_win)
  expect shelf.revise(id, Puzzle { ..without_pot, route: short_win }) is none
  expect bag_in(shelf, id).puzzle == without_pot and bag_in(shelf, id).best() is none
  shelf.set_form(id, puzzles[0])
  expect bag_in(shelf, id).best() == 2
}
