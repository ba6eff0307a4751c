import random
import ./advice { every_tug }
import ./bag { Bag }
import ./link { links_between }
import ./pattern { outline }
import ./puzzle { after_tug, outcome_of }
import ./samples { after_tugs, any_puzzle, puzzle_named }
import ./vector { Vector }

fn can_win_within(bag: Bag, tugs: Int) -> Bool {
  if tugs == 0 or outcome_of(bag) != :undecided { return outcome_of(bag) == :feast }
  for tug in every_tug(bag) {
    if after_tug(bag, tug) is some(next) and can_win_within(next, tugs - 1) { return true }
  }

  false
}

expect Set.of(puzzles.map(puzzle => puzzle.name)).size == puzzles.size

// `has_hem_in_place` says what counts on this.
expect puzzles.all(puzzle => puzzle.pattern.last() is some(:hem(_, _, _, _)))

test "each bag starts full and still, and its route wins on the last tug" {
  puzzle = puzzles[each(0..puzzles.size)]
  var bag = puzzle.hang()
  expect bag.is_settled and not bag.items.any(item => item.has_fallen)
  for tug in puzzle.route {
    expect outcome_of(bag) == :undecided
    bag = after_tugs(bag, [tug])
  }

  expect outcome_of(bag) == :feast
}

test "a par of up to three can't be beaten" {
  set_time_limit(5m)
  expect can_win_within(puzzles[0].hang(), 2)
  for puzzle in puzzles {
    if puzzle.par() <= 3 { expect not can_win_within(puzzle.hang(), puzzle.par() - 1) }
  }
}

test "Rolling Hills can be won in four tugs, so its par is no more than that" {
  puzzle = puzzle_named("Rolling Hills")
  bag = after_tugs(puzzle.hang(), [Tug(1, 14), Tug(1, 11), Tug(0, 5), Tug(0, 10)])
  expect outcome_of(bag) == :feast
  expect puzzle.par() <= 4
}

// Longer searches are too slow for the gate, so this notices when their results go stale. If this
// fails, run the scripts in slow/, and put the new number here only once they have passed.
test "the bags play as they did when the slow searches last checked their pars" {
  set_time_limit(120s)
  var fingerprint = 0
  for puzzle in puzzles {
    start = puzzle.hang()
    for plan in [puzzle.route] + every_tug(start).map(tug => List.filled(1, tug)) {
      bag = after_tugs(start, plan)
      for place in bag.items.flat_map(item => [item.position.x, item.position.y]) {
        fingerprint =
          (31 * fingerprint + (place * 1000.0).to_int_clamped() + plan.size).floor_mod(999_999_937)
      }
    }
  }

  expect fingerprint == 485_112_642
}

test "dropping a pot loses the raid" {
  bag = after_tugs(puzzles[2].hang(), [Tug(0, 11)])
  expect outcome_of(bag) == :caught
}

test "marshmallows don't jam in an arch over a gap that they fit" {
  emptied = after_tugs(puzzles[0].hang(), [Tug(0, each(8, 9)), Tug(1, each(1, 2))])
  expect outcome_of(emptied) == :feast
}

// This counts the outline's edges to the right of the point, so as not to rely on `Link.crosses`.
fn is_in_outline(point: Vector) -> Bool {
  var is_inside = false, a = outline[outline.size - 1]
  for b in outline {
    spans = (a.y > point.y) != (b.y > point.y)
    if spans and point.x < a.x + (b.x - a.x) * (point.y - a.y) / (b.y - a.y) {
      is_inside = not is_inside
    }

    a = b
  }

  is_inside
}

test "each bag's outline is stitched or zipped all the way round, with everything inside it" {
  puzzle = any_puzzle(each(0..2 * puzzles.size))
  bag = puzzle.hang()
  hem = bag.seams.zippers[bag.seams.zippers.size - 1]
  expect links_between(outline).all(link => bag.seams.stitches.has(link) != hem.links.has(link))
  expect puzzle.items().all(item => is_in_outline(item.position))
  expect bag.items.all(item => item.has_fallen or is_in_outline(item.position))
}

test "an item leaves only at the hem's opening, and isn't out until it has left" {
  set_time_limit(120s)
  puzzle = any_puzzle(each(0..2 * puzzles.size))
  var bag = puzzle.hang(), rng = random.new(1)
  var exits = bag.items.count(item => item.has_fallen)
  for turn in 0..20 {
    tugs = every_tug(bag)
    expect bag.tug(puzzle.route.get(turn) else tugs[rng.below(tugs.size)])
    opening = copy bag.seams.zippers[bag.seams.zippers.size - 1].open_links()
    while not bag.is_settled {
      were_inside = bag.items.map(item => is_in_outline(item.position))
      bag.step()
      for i, item in bag.items {
        if is_in_outline(item.position) {
          expect not item.has_fallen
        } else if were_inside[i] {
          // Nothing moves as far as this in one step.
          expect opening.any(link => link.distance_to(item.position) < 7.0)
          exits += 1
        }
      }
    }
  }

  expect exits >= bag.items.count(item => item.has_fallen)
  expect bag.items.any(item => item.has_fallen) or puzzle.route.is_empty()
}
