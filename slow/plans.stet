// Plays every plan of up to three tugs on every bag, which is over a million tugs. It checks that
// none beats par, so a par of up to four is the least, and that none leaves anything sunk.
import parallel
import ../site/src/advice { every_tug }
import ../site/src/bag { Bag }
import ../site/src/puzzle { after_tug, outcome_of }
import ../site/src/puzzles { puzzles }
import ../site/src/tugs { Tug }

const longest_plan = 3

data Findings { plans: Int = 0, wins: List<List<Tug>> = [], sunk: List<List<Tug>> = [] }

// Whether any item is sunk into a seam, or into another item.
fn is_anything_sunk(bag: Bag) -> Bool {
  inside = bag.items.filter(item => not item.has_fallen)
  walls = bag.seams.walls()
  for i, item in inside {
    if walls.any(wall => wall.distance_to(item.position) < item.radius()) { return true }
    for other in inside[..i] {
      if item.position.distance_to(other.position) <= item.radius() + other.radius() - 2.0 {
        return true
      }
    }
  }

  false
}

// Makes the last tug of `plan`, and goes on from there. `before` has had the others.
fn explore(before: Bag, plan: [Tug], edit findings: Findings) {
  bag = after_tug(before, plan[plan.size - 1]) else panic("the tug was refused")
  findings.plans += 1
  if is_anything_sunk(bag) { findings.sunk.push(plan) }
  if outcome_of(bag) == :feast { findings.wins.push(plan) }
  if outcome_of(bag) == :undecided and plan.size < longest_plan {
    for tug in every_tug(bag) { explore(bag, plan + [tug], edit findings) }
  }
}

fn describe(plan: [Tug]) -> Text { plan.map(tug => "({tug.zipper}, {tug.notch})").join(", ") }

fn main() -> u8 {
  var has_failed = false
  for puzzle in puzzles {
    start = puzzle.hang()
    branches = parallel.map(every_tug(start), first => {
      var findings = Findings {}
      explore(start, [first], edit findings)
      findings
    })

    var faults = branches.flat_map(it => it.sunk).map(plan => "sunk after {describe(plan)}")
    match branches.flat_map(it => it.wins).min_by(plan => plan.size) {
      some(best) => if best.size < puzzle.par() { faults.push("par is beaten by {describe(best)}") }
      none => if puzzle.par() <= longest_plan { faults.push("no plan wins at par") }
    }

    Console.print("{puzzle.name}: {branches.sum(it => it.plans)} plans, {faults.size} faults")
    if faults.first() is some(fault) {
      Console.print("  {fault}")
      has_failed = true
    }
  }

  if has_failed { 1 } else { 0 }
}
