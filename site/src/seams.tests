import ./link { joints_along, links_between }

// A level floor that's open from x = 50 to x = 150.
fn floor(stitches: [Link]) -> Seams {
  links = links_between(joints_along([Vector(0, 0), Vector(250, 0)]))
  Seams(stitches, [Zipper.of(links, 4, 2) else panic("it fits")])
}

fn drop_at(x: F64) -> Link { Link { from: Vector(x, -1), to: Vector(x, 1) } }

expect floor([]).walls().size == 6

test "an item passes a gap that's exactly as wide as itself, and no narrower" {
  expect floor([]).allow(100, drop_at(100))
  expect not floor([]).allow(101, drop_at(100))
}

test "nothing passes where the zipper is shut, or brushes through a slider" {
  expect not floor([]).allow(1, drop_at(200))
  expect not floor([]).allow(40, drop_at(135))
  expect floor([]).allow(40, drop_at(129))
}

test "a seam that divides an opening leaves two narrower gaps" {
  divided = floor([Link { from: Vector(100, -25), to: Vector(100, 0) }])
  expect divided.allow(50, drop_at(75))
  expect not divided.allow(60, drop_at(F64(each(50..=150))))
  expect not divided.allow(1, Link { from: Vector(90, -10), to: Vector(110, -10) })
}
