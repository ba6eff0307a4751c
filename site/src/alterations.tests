import ./puzzles { puzzles }
import ./sewing { fault_in }

// Its gold zipper has four points and twenty links, and is open at notch 17.
const snack = puzzles[0]

test "a new seam goes in before the hem, and a new item after the rest" {
  line = [(-100, 400), (100, 400)]
  (zipped, zipper) = with_new(snack, :zipper, line)
  expect zipper == :seam(1) and zipped.pattern[1..] == [:zipped(2, 0, line), snack.pattern[1]]
  expect with_new(snack, :stitches, line).0.pattern[1] == :stitched(line)
  (packed, item) = with_new(snack, :item(:melon), [(0, 130)])
  expect item == :item(6) and packed.contents == snack.contents + [(:melon, 0, 130)]
  expect without(zipped, zipper) == snack and without(packed, item) == snack
}

test "a shift moves just what's held" {
  expect shifted(snack, :item(0), 5, -7).contents == [(Kind.pot, -75, 228)] + snack.contents[1..]
  expect shifted(snack, :corner(0, 1), 0, 9).pattern[0].corners()
    == [(-222, 200), (-90, 329), (90, 320), (222, 200)]
  expect shifted(snack, :seam(0), 1, 9).pattern[0].corners()
    == [(-221, 209), (-89, 329), (91, 329), (223, 209)]
}

test "an opening is pushed along by a zipper's end, or by its own growth" {
  shorter = shifted(snack, :corner(0, 3), -40, 36).pattern[0]
  expect links_of(shorter).size == 18 and shorter is :zipped(2, 16, _)
  expect with_opening(snack, 1, 4, 10).pattern[1] == :hem(4, 8, -6, 6)
  expect with_hem_end(snack, 1, :right, 3).pattern[1] == :hem(2, 7, -6, 3)
}

test "the hem's opening stays put as its left end moves, and the ends stay on the bottom" {
  expect with_hem_end(snack, 1, :left, -9).pattern[1] == :hem(2, 13, -9, 6)
  expect with_hem_end(snack, 1, :right, 12).pattern[1] == :hem(2, 10, -6, 11)
  for joint in [4, 6, 9] {
    expect fault_in(with_hem_end(snack, 1, :left, joint)) == :short_zipper
  }
}

test "points can be added up to five, and removed down to two, but the hem can't be removed" {
  five = with_extra_corner(snack, 0)
  expect five.pattern[0].corners()[1..4] == [(-90, 320), (0, 320), (90, 320)]
  expect fault_in(with_extra_corner(five, 0)) == :bad_point_count
  two = without(without(snack, :corner(0, 0)), :corner(0, 2))
  expect two.pattern[0] == :zipped(2, 5, [(-90, 320), (90, 320)])
  expect fault_in(without(two, :corner(0, 0))) == :bad_point_count
  expect fault_in(without(snack, :seam(1))) == :not_one_hem
}
