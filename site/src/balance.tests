import ./item { Kind }
import ./vector { Vector }

const unflipped = Seams([], [])

fn at(kind: Kind, x: F64) -> Item { Item { kind, position: Vector(x, 300) } }

expect weigh([], unflipped) == Balance { left: 0, right: 0 }
expect weigh([at(:melon, 0)], unflipped) == Balance { left: 600, right: 600 }
expect weigh([at(:melon, 20.5)], unflipped) == Balance { left: 300, right: 900 }

expect weigh([Item { ..at(:pot, 100), has_fallen: true }], unflipped)
  == Balance { left: 0, right: 0 }

test "the heavier side wins, however far out the lighter things are" {
  balance = weigh([at(:cup, -20), at(:marshmallow, 220)], unflipped)
  expect balance == Balance { left: 100, right: 50 }
  expect balance.lean() == -57_500
}

expect Balance { left: 400, right: 400 }.lean() == 0
expect Balance { left: 50, right: 200 }.lean() == 115_000

test "more weight on the right never lifts the right" (left: u16, right: u16, more: u8) {
  expect Balance { left, right: Int(right) + more }.lean() >= Balance { left, right }.lean()
}
