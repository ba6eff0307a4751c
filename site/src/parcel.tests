import ./item { Kind }
import ./puzzles { puzzles }
import ./tugs { Tug }

const supper = Puzzle { ..puzzles[0], name: "Supper" }

// This makes a link as a forger would, with no checks.
pub fn forged(puzzle: Puzzle) -> Text { written(puzzle) }

test "a bag comes out of its link just as it went in" {
  puzzle = Puzzle { ..puzzles[each(0..puzzles.size)], tip: "Ünïcode 🦝, \"quotes\" & #signs?" }
  expect unwrap(wrap(puzzle) else panic("it has no link")) == puzzle
}

test "a draft has no link, and nor has a bag whose route doesn't win it" {
  expect wrap(supper.as_draft()) is none
  expect wrap(Puzzle { ..supper, contents: supper.contents[1..] }) is none
}

test "a link that's cut short anywhere is refused" {
  text = wrap(supper) else panic("it has no link")
  for length in 0..text.size {
    expect unwrap(text.first_bytes(length)) fails Refusal.unreadable
  }
}

test "a link for Supper without its pot is refused, if its plan is still the old one" {
  without_pot = Puzzle { ..supper, contents: supper.contents[1..] }
  expect unwrap(forged(without_pot)) fails Refusal.false_par
  expect unwrap(forged(Puzzle { ..without_pot, route: [Tug(1, 5), Tug(0, 10)] })).par() == 2
}

test "a link that breaks a rule is refused" {
  crowd = List.filled_by(17, i => (Kind.marshmallow, 40 * (i % 9) - 160, 380 + 40 * (i / 9)))
  expect unwrap(forged(Puzzle { ..supper, contents: crowd })) fails Refusal.faulty(:too_many_items)
  for far in [1_000_000, -1_000_000, Int.max_value(), Int.min_value()] {
    stray = Puzzle { ..supper, contents: supper.contents + [(:cup, far, 300)] }
    expect unwrap(forged(stray)) fails Refusal.faulty(:item_outside)
    long = Puzzle { ..supper, pattern: [:stitched([(0, 100), (0, far)])] + supper.pattern }
    expect unwrap(forged(long)) fails Refusal.faulty(:point_outside)
    expect unwrap(forged(Puzzle {
      ..supper,
      route: [Tug(far, 0), Tug(0, far)],
    })) fails Refusal.false_par
  }
}

test "a link with any one character changed is refused, or holds a bag that's won at par" {
  set_time_limit(120s)
  plain = json.encode(supper)
  for at in 0..plain.size {
    for byte in "09-".bytes {
      var damaged = List<u8>()
      damaged.extend(plain)
      damaged[at] = byte
      puzzle = unwrap(label + codec.base64_url(damaged)) catch _ { continue }
      expect wrap(puzzle) is not none
    }
  }
}
