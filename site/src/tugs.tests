import json
import ./puzzle { Puzzle }
import ./puzzles { puzzles }

test "a route is written as the pairs that it always was, and reads back" (
  pairs: List<(Int, Int)>,
) {
  puzzle = Puzzle { ..puzzles[0], route: pairs.map(((zipper, notch)) => Tug { zipper, notch }) }
  text = json.encode(puzzle)
  expect text.ends_with(`"route":` + json.encode(pairs) + "}")
  expect json.try_decode<Puzzle>(text) == puzzle
}

test "nothing but a pair of whole numbers is read as a tug" {
  other = each("[0]", "[0,8,1]", "[0,8.5]", "null", `{"zipper":0,"notch":8}`)
  expect json.try_decode<Puzzle>(json.encode(puzzles[0]).replace("[0,8]", other)) is none
}
