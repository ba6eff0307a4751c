import ./puzzles { puzzles }
import ./samples { jumble }
import ./sewing { fault_in }

test "a press on any item, point, ring or end takes something that's there" {
  puzzle = puzzles[each(0..puzzles.size)]
  for handle in handles_of(puzzle) {
    place = place_of(puzzle, handle) else continue
    taken = handle_at(puzzle, place, handle)
    is_under_knob =
      handle is :item(_) and taken is some(it) and distance_to(puzzle, it, place) <= 0.0
    expect taken == handle or is_under_knob
  }
}

test "a press on a seam takes all of it, and one on bare cloth takes nothing" {
  ballast = puzzles[3]  // Its zipper and a stitched seam meet at (-50, 340).
  expect handle_at(ballast, Vector(20, 330), none) == :seam(1)
  expect handle_at(ballast, Vector(100, 200), none) is none
  expect handle_at(ballast, Vector(-50, 340), :seam(0)) == :corner(0, 1)
  expect handle_at(ballast, Vector(-50, 340), :seam(1)) == :corner(1, 0)
}

test "a ring and the hem's ends go along by whole links" {
  ballast = puzzles[3]
  expect dragged(ballast, :ring(0), Vector(-150, 364), Vector(-97, 380)).pattern[0]
    is :zipped(2, 4, _)
  expect nudged(ballast, :ring(0), -10, 0).pattern[0] is :zipped(2, 1, _)
  expect dragged(ballast, :hem_end(4, :right), Vector(172, 510), Vector(52, 560)).pattern[4]
    == :hem(4, 0, -11, 2)
  expect nudged(ballast, :hem_end(4, :right), 10, 0).pattern[4] == :hem(4, 0, -11, 8)
}

test "a zipper that doubles back on itself still has a place for its ring" {
  for notch in 0..=4 {
    puzzle = Puzzle { ..puzzles[0], pattern: [:zipped(2, notch, [(0, 100), (0, 220), (0, 100)])] }
    ring = place_of(puzzle, :ring(0)) else panic("it has no ring")
    expect ring.distance_to(Vector(0, 150)) < 100.0
  }
}

test "wherever a handle is dragged, the result can be drawn and checked" (
  seed: u8,
  x: i16,
  y: i16,
) {
  set_time_limit(120s)
  puzzle = jumble(seed)
  for handle in handles_of(puzzle) {
    proposal = dragged(puzzle, handle, Vector(0, 300), Vector(F64(x % 600), F64(y % 600)))
    _ = fault_in(proposal)
    _ = place_of(proposal, handle)
    expect handles_of(proposal) == handles_of(puzzle)
  }
}
