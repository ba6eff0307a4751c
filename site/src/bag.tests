import ./item { Kind }
import ./link { joints_along, links_between }
import ./zipper { Zipper }

// A bowl of twelve links, with its opening at the left rim.
fn bowl(span: Size, kinds: [Kind]) -> Bag {
  right = joints_along([Vector(0, 400), Vector(70, 385), Vector(125, 285)])[..7]
  joints = right[1..].reversed().map(joint => Vector(-joint.x, joint.y)) + right
  zipper = Zipper.of(links_between(joints), span, 0) else panic("it fits")
  items = List.filled_by(kinds.size, i => {
    Item { kind: kinds[i], position: Vector(F64(5 * i), F64(350 - 90 * i)) }
  })

  var bag = Bag(Seams([], [zipper]), items)
  bag.settle()
  bag
}

test "an item falls through an opening only if it's wide enough" {
  kind = each(Kind.all)
  span = each(2..=4)
  var bag = bowl(span, [kind])
  expect bag.is_settled and not bag.items[0].has_fallen
  expect bag.tug(Tug(0, 6 - span / 2))
  bag.settle()
  expect bag.is_settled
  expect bag.items[0].has_fallen == (Int(kind.width) <= span * 25)
}

test "a tug is refused until everything has settled" {
  var bag = bowl(2, [:pot])
  expect bag.tug(Tug(0, 5))
  while not bag.is_settled {
    expect not bag.tug(Tug(0, 0))
    bag.step()
  }

  expect bag.tug(Tug(0, 0))
}

test "a tug that goes nowhere, or off the zipper, is refused" {
  var bag = bowl(2, [:pot])
  (zipper, notch) = each((0, 0), (0, -1), (0, 11), (1, 3), (-1, 3))
  expect not bag.tug(Tug(zipper, notch))
}

test "a pot plugs a gap that it can't pass" {
  var bag = bowl(2, [:pot])
  rested_at = bag.items[0].position
  expect bag.tug(Tug(0, 5))
  bag.settle()
  expect bag.items[0].position.y > rested_at.y + 1.0
  expect bag.tug(Tug(0, 0))
  bag.settle()
  expect bag.items[0].position.distance_to(rested_at) < 1.0
}

test "things fall toward the side that's heavier" {
  bag = Bag(Seams([], []), [Item { kind: :pot, position: Vector(100, 200) }])
  expect bag.swing.tilt > 0 and bag.down().x > 0.0
}

test "a bag that can't come to rest is stopped after five minutes" {
  far_above = Item { kind: :apple, position: Vector(0, -300_000) }
  var bag = Bag(Seams([], []), [far_above])
  bag.settle()
  expect bag.is_settled and bag.settling.steps == 5 * 60 * 120
}

test "a bag isn't settled until each kind of item has lain still for half a second" {
  // The item falls down the middle onto a level floor, so there's no swing to keep the bag going.
  floor = links_between(joints_along([Vector(-50, 500), Vector(50, 500)]))
  item = Item { kind: each(Kind.all), position: Vector(0, 0) }
  var bag = Bag(Seams(floor, []), [item]), depths = List<F64>()
  while not bag.is_settled {
    bag.step()
    depths.push(bag.items[0].position.y)
  }

  on_floor = 500.0 - 3.0 - F64(item.kind.width) / 2.0
  expect depths.count(depth => depth.is_near(on_floor, 0.5)) == 1 + 60
}
