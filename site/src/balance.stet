// Weighs the two sides of the bag, and works out how far that makes it lean.
import ./item { Item }
import ./seams { Seams }

// A lean is the slope of the bag's floor, in millionths. It's positive when the right side is
// lower.
pub const steepest_lean = 230_000

// A difference of this many grams gives half of the steepest lean.
const half_lean_grams = 150

pub data Balance { left: Int, right: Int }

// An item that lies across the middle is shared between the sides, by how much of its width is on
// each. Half a gram is rounded to the right, or in a flipped bag to the left.
fn grams_on_right(item: Item, seams: Seams) -> Int {
  claim 0 <= result <= grams_inside(item)
  claim if item.position.x >= F64(item.kind.width) / 2.0 { result == grams_inside(item) }
  claim if item.position.x <= -(F64(item.kind.width) / 2.0) { result == 0 }

  grams = grams_inside(item)
  if item.position.x >= item.radius() { return grams }
  if item.position.x <= -item.radius() { return 0 }
  offset = item.position.x / F64(item.kind.width)
  if seams.is_flipped {
    grams - share_of(grams, 0.5 - offset)
  } else {
    share_of(grams, 0.5 + offset)
  }
}

fn share_of(grams: Int, share: F64) -> Int { (F64(grams) * share).round().to_int_clamped(0, grams) }

fn grams_inside(item: Item) -> Int {
  claim if item.has_fallen { result == 0 } else { result == item.kind.grams }

  if item.has_fallen { 0 } else { Int(item.kind.grams) }
}

pub fn weigh(items: [Item], seams: Seams) -> Balance {
  claim result.left + result.right == items.sum(grams_inside)
  claim result.right == items.sum(item => grams_on_right(item, seams))

  right = items.sum(item => grams_on_right(item, seams))
  Balance { left: items.sum(grams_inside) - right, right }
}

pub fn Balance.lean(self) -> Int {
  claim (result > 0) == (@right > @left)
  claim (result < 0) == (@left > @right)

  // No load can turn the bag over.
  claim -steepest_lean <= result <= steepest_lean

  excess = (@right - @left).abs()
  slope = steepest_lean * excess / (excess + half_lean_grams)
  if @right > @left { slope } else { -slope }
}
