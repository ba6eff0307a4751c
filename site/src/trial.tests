import ./puzzles { puzzles }
import ./samples { slow_cup, slow_spill }

fn half_and_half(notch: Size) -> Puzzle {
  var puzzle = copy puzzles[2]
  puzzle.pattern[3] = :hem(4, notch, -11, 11)
  puzzle
}

fn refusal(puzzle: Puzzle) -> Text? { snag_in(puzzle.hang()).map(snag => snag.reason()) }

test "a bag can't be tried if it spills as it's hung, or has no marshmallow" {
  expect refusal(half_and_half(5))
    == "As the bag is hung, 1 marshmallow and 1 kettle would fall out."
  expect refusal(half_and_half(9)) == "As the bag is hung, 4 marshmallows would fall out."
  var puzzle = half_and_half(16)
  expect refusal(puzzle) is none
  puzzle.contents.retain(packed => packed.0 != :marshmallow)
  expect refusal(puzzle) == "The bag needs a marshmallow."
}

test "something quiet that spills is a snag too" {
  puzzle = Puzzle { ..half_and_half(5), contents: [(:apple, -90, 490), (:marshmallow, 110, 240)] }
  expect refusal(puzzle) == "As the bag is hung, 1 apple would fall out."
}

test "a bag can't be tried if it spills, however long that takes" {
  expect refusal(slow_cup(170)) == "As the bag is hung, 1 tin cup would fall out."
  expect refusal(slow_spill()) == "As the bag is hung, 1 marshmallow would fall out."
}

fn is_true(route: [Tug]) -> Bool { has_true_par(Puzzle { ..puzzles[0], route }) }

test "a par is true only if every tug of its route is played, and the last one wins" {
  expect is_true([Tug(0, 8), Tug(1, 1)]) and is_true([Tug(0, 16), Tug(0, 8), Tug(1, 1)])
  expect not is_true([]) and not is_true([Tug(0, 8)])
  expect not is_true([Tug(0, 8), Tug(1, 1), Tug(1, 2)])  // It's already won.
  for refused in [Tug(0, 17), Tug(0, 99), Tug(0, -1), Tug(2, 0), Tug(-1, 0)] {
    expect not is_true([refused, Tug(0, 8), Tug(1, 1)])
  }
}

test "a par can be twelve, but not thirteen" {
  dithering = List.filled_by(11, i => Tug(1, 9 - i % 2))
  expect is_true(dithering[..10] + [Tug(0, 8), Tug(1, 1)])
  expect not is_true(dithering + [Tug(0, 8), Tug(1, 1)])
}

test "a flip keeps a par only if the flipped route wins" {
  expect checked_flip(puzzles[0]).route == [Tug(0, 8), Tug(1, 9)]
  draft = puzzles[0].as_draft()
  expect checked_flip(draft) == draft.flipped()
  expect checked_flip(Puzzle { ..draft, route: [Tug(0, 8)] }) == draft.flipped()
}
