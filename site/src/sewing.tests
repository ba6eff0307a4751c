import ./item { Kind }
import ./puzzles { puzzles }

const hem = Piece.hem(3, 0, -8, 8)

// A level zipper of sixteen links, which is open from x = -200 to -150.
const shelf = Piece.zipped(2, 0, [(-200, 300), (200, 300)])

fn fault_with(pattern: [Piece], contents: [(Kind, Int, Int)] = []) -> Fault? {
  fault_in(Puzzle { name: "Supper", tip: "", pattern, contents, route: [] })
}

test "each of the sixteen keeps the rules, so any can be copied" {
  expect fault_in(puzzles[each(0..puzzles.size)]) is none
}

test "names and tips are measured in characters" {
  bag = puzzles[0]
  for name in ["a", "é".repeat(24)] { expect fault_in(Puzzle { ..bag, name }) is none }
  for name in ["", "  ", "a".repeat(25)] { expect fault_in(Puzzle { ..bag, name }) == :bad_name }
  for tip in ["", "é".repeat(120)] { expect fault_in(Puzzle { ..bag, tip }) is none }
  expect fault_in(Puzzle { ..bag, tip: "a".repeat(121) }) == :long_tip
}

test "three zippers and four seams fit, and may cross, but no more" {
  upright = Piece.stitched([(0, 100), (0, 500)])
  full = List.filled(3, shelf) + List.filled(4, upright)
  expect fault_with(full + [hem]) is none
  expect fault_with(full + [shelf, hem]) == :too_many_zippers
  expect fault_with(full + [upright, hem]) == :too_many_seams
}

test "sixteen items fit, but not seventeen" {
  rows = List.filled_by(17, i => (Kind.marshmallow, 40 * (i % 6) - 100, 200 + 40 * (i / 6)))
  expect fault_with([hem], rows[..16]) is none
  expect fault_with([hem], rows) == :too_many_items
}

test "there's one hem, on the bottom, and it's longer than its opening" {
  expect fault_with([]) == :not_one_hem and fault_with([shelf]) == :not_one_hem
  expect fault_with([hem, hem]) == :not_one_hem and fault_with([hem, shelf]) == :not_one_hem
  expect fault_with([:hem(4, 18, -11, 11)]) is none and fault_with([:hem(2, 1, 8, 11)]) is none
  expect fault_with([:hem(4, 19, -11, 11)]) == :bad_notch
  expect fault_with([:hem(2, 0, -12, 0)]) == :hem_off_bottom
  expect fault_with([:hem(2, 0, 0, 12)]) == :hem_off_bottom
  for to in [2, 0, -3] { expect fault_with([:hem(2, 0, 0, to)]) == :short_zipper }
  for span in [0, 1, 5] { expect fault_with([:hem(span, 0, -8, 8)]) == :bad_span }
}

test "a seam has two to five points in the cloth, and is long enough to sew" {
  zigzag = List.filled_by(6, i => (50 * i - 150, 200 + 100 * (i % 2)))
  for count in 0..=6 {
    fault = fault_with([:stitched(zigzag[..count]), hem])
    expect if 2 <= count <= 5 { fault is none } else { fault == :bad_point_count }
  }

  for outside in [(245, 300), (0, 541), (0, 29), (-200, 90), (1_000_000, 300)] {
    expect fault_with([:stitched([(0, 300), outside]), hem]) == :point_outside
  }

  expect fault_with([:stitched([(0, 300), (25, 300)]), hem]) is none
  for x in [0, 24] {
    expect fault_with([:stitched([(0, 300), (x, 300)]), hem]) == :short_seam
  }

  expect fault_with([:zipped(2, 1, [(0, 300), (75, 300)]), hem]) is none
  expect fault_with([:zipped(2, 0, [(0, 300), (74, 300)]), hem]) == :short_zipper
}

// A marshmallow's radius is 18, and a seam is 3 thick on each side.
test "an item is inside the cloth, and clear of items and of seams, open or shut" {
  for x in [0, -175] {
    expect fault_with([shelf, hem], [(:marshmallow, x, 279)]) is none
    expect fault_with([shelf, hem], [(:marshmallow, x, 280)]) == :item_on_seam
  }

  // These seams stop 40 short of each other, and the tack that joins them is a seam too.
  tacked: List<Piece> = [
    :stitched([(-120, 300), (-20, 300)]),
    :stitched([(20, 300), (120, 300)]),
    hem,
  ]
  expect fault_with(tacked, [(:cup, 0, 285)]) == :item_on_seam
  expect fault_with([hem], [(:cup, 0, 200), (:apple, 47, 200)]) is none
  expect fault_with([hem], [(:cup, 0, 200), (:apple, 46, 200)]) == :item_on_item
  for (x, y) in [(230, 300), (300, 300), (-175, 505), (0, 45), (0, 1_000_000)] {
    expect fault_with([hem], [(:cup, x, y)]) == :item_outside
  }
}

test "whatever a bag is made of, checking it doesn't panic" (puzzle: Puzzle) {
  _ = fault_with(puzzle.pattern + [hem], puzzle.contents)
  _ = fault_with(puzzle.pattern, puzzle.contents)
  _ = fault_in(Puzzle {
    ..puzzle,
    name: "Supper",
    tip: "",
    pattern: puzzle.pattern + [hem],
    is_flipped: true,
  })
}
