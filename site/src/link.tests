const shelf = Link { from: Vector(0, 0), to: Vector(25, 0) }

expect shelf.distance_to(Vector(10, -7)) == 7.0
expect shelf.distance_to(Vector(28, 4)) == 5.0
expect shelf.distance_to(Vector(-6, 8)) == 10.0

expect shelf.crosses(Link { from: Vector(5, -1), to: Vector(6, 1) })
expect not shelf.crosses(Link { from: Vector(5, -3), to: Vector(6, -1) })
expect not shelf.crosses(Link { from: Vector(26, -1), to: Vector(26, 1) })

test "a path through a chain crosses exactly one link, even at a joint" {
  chain = links_between(joints_along([Vector(0, 0), Vector(100, 0)]))
  x = F64(each(1..100))
  expect chain.size == 4
  path = Link { from: Vector(x, -1), to: Vector(x, 1) }
  expect chain.count(link => link.crosses(path)) == 1
  expect chain.count(link => link.crosses_as_seen(path, true)) == 1
}

// The grid is so coarse that many of these only touch.
test "two links cross in the mirror just if their mirror images cross" {
  grid = List.filled_by(9, i => Vector(F64(i % 3), F64(i / 3)))
  links = grid.flat_map(from => grid.map(to => Link { from, to }))
  for a in links {
    for b in links {
      expect a.crosses_as_seen(b, true) == a.mirrored().crosses(b.mirrored())
    }
  }
}

test "a point on a link can leave by the side that it counts as on, and only by that" {
  far = each(Vector(0, 25), Vector(0, -25), Vector(25, 0), Vector(-15, 20))
  link = Link { from: Vector(0, 0), to: far }
  point = far / 2.0
  expect not link.crosses(Link { from: point, to: point + link.side_toward(point) })
  expect link.crosses(Link { from: point, to: point - link.side_toward(point) })
}

test "all links are the same length, however the path bends" (bends: List<(i8, i8)>) {
  var corners: List<Vector> = [Vector(-200, 0), Vector(-150, 10)]
  for (x, y) in bends { corners.push(Vector(F64(x), F64(y))) }
  for link in links_between(joints_along(corners)) {
    expect (link.from.distance_to(link.to) - 25.0).abs() < 0.000001
  }
}
