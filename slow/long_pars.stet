// Looks for a shorter way to win each bag whose par is too long for plans.stet. Playing every plan
// would take hours, so of the plans that leave a bag looking the same, only the first is carried
// on. That can miss a win which depends on just where things lie.
import parallel
import ../site/src/advice { every_tug }
import ../site/src/bag { Bag }
import ../site/src/puzzle { Puzzle, after_tug, outcome_of }
import ../site/src/puzzles { puzzles }
import ../site/src/tugs { Tug }

const longest_exact_par = 4

// Two places look the same if they're in one square of a grid this fine.
const grid = 4.0

data Play { plan: List<Tug>, bag: Bag }
data Look { notches: List<Int>, squares: List<(Int, Int)?> }

fn look_of(bag: Bag) -> Look {
  Look {
    notches: bag.seams.zippers.map(zipper => Int(zipper.notch)),
    squares: bag.items.map(item => {
      if item.has_fallen { none } else { some((square(item.position.x), square(item.position.y))) }
    }),
  }
}

fn square(place: F64) -> Int { (place / grid).round().to_int_clamped() }

fn one_tug_on(play: Play) -> List<Play> {
  every_tug(play.bag).map(tug => Play {
    plan: play.plan + [tug],
    bag: after_tug(copy play.bag, tug) else panic("the tug was refused"),
  })
}

fn is_won(play: Play) -> Bool { outcome_of(play.bag) == :feast }

fn plan_under_par(puzzle: Puzzle) -> List<Tug>? {
  var plays: List<Play> = [Play { plan: [], bag: puzzle.hang() }], seen = Set<Look>()
  for _ in 2..puzzle.par() {
    longer = parallel.map(plays, play => one_tug_on(play))
    plays.clear()
    for play in longer.flat_map(it => it) {
      if is_won(play) { return play.plan }
      look = look_of(play.bag)
      if outcome_of(play.bag) == :undecided and not seen.has(look) {
        seen.add(look)
        plays.push(play)
      }
    }
  }

  // The last tug's bags are too many to keep.
  wins = parallel.map(plays, play => one_tug_on(play).filter(is_won))
  (try wins.flat_map(it => it).first()).plan
}

fn main() -> u8 {
  var has_failed = false
  for puzzle in puzzles {
    if puzzle.par() <= longest_exact_par { continue }
    if plan_under_par(puzzle) is some(plan) {
      tugs = plan.map(tug => "({tug.zipper}, {tug.notch})").join(", ")
      Console.print("{puzzle.name}: par is beaten by {tugs}")
      has_failed = true
    } else {
      Console.print("{puzzle.name}: nothing shorter was found")
    }
  }

  if has_failed { 1 } else { 0 }
}
