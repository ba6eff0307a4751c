const sample: List<Piece> = [:zipped(2, 0, [(-225, 300), (225, 300)]), :hem(3, 0, -4, 4)]

fn is_blocked(seams: Seams, from: Vector, to: Vector) -> Bool {
  seams.walls().any(wall => wall.crosses(Link { from, to }))
}

test "a bag with no hem is shut all the way round" {
  angle = F64(each(0..360)).to_radians()
  middle = Vector(0, 300)
  expect is_blocked(sew_unflipped([]), middle, middle + Vector(angle.cos(), angle.sin()) * 500.0)
}

test "a hem takes the place of the outline's stitches" {
  seams = sew_unflipped(sample)
  expect seams.zippers.map(zipper => zipper.links.size) == [18, 8]
  expect seams.hem_number == 1 and hem_number(sample) == 1
  expect not is_blocked(seams, Vector(-60, 500), Vector(-60, 600))
  expect is_blocked(seams, Vector(60, 500), Vector(60, 600))
}

test "a seam that stops short is tacked to the side of the bag" {
  x = each(-230.0, 230.0)
  expect is_blocked(sew_unflipped(sample), Vector(x, 290), Vector(x, 310))
}

expect sew_unflipped(sample).walls().all(wall => wall.from.distance_to(wall.to) < 25.001)

// Otherwise a flip could take a seam's point off the cloth.
test "a point is in the cloth just if its mirror image is, even on the edge" {
  for x in 0..250 {
    for y in 25..545 {
      expect is_in_cloth(point((x, y))) == is_in_cloth(point((-x, y)))
    }
  }
}
