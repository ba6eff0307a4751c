// The items that the physics has to help free. Each is known by its number in the bag.
import ./item { Item, Motion }
import ./link { Link }
import ./vector { Vector }

pub type Stuck { pinched: List<Int> = [], hooked: List<Int> = [] }

pub fn Stuck.new() -> Stuck { Stuck {} }

// A zipper has shut on this item, which has to be squeezed out somehow. That lasts until it's clear
// of every wall again.
pub fn Stuck.is_pinched(self, item: Int) -> Bool { @pinched.has(item) }

// This item was too wide for an opening, and dropped into it past a loose end, so it has to be
// lifted off. That lasts for the rest of the raid.
pub fn Stuck.is_hooked(self, item: Int) -> Bool { @hooked.has(item) }

pub fn Stuck.note_pinches(edit self, items: [Item], just_shut: [Link]) {
  for i, item in items {
    if item.is_cut_by(just_shut) { @pinched.push(i) }
  }
}

pub fn Stuck.release_pinches(edit self, items: [Item], walls: [Link]) {
  @pinched.retain(i => items[i].is_cut_by(walls))
}

// An item is hooked if the seams kept it from setting off, though nothing shut is in its way.
pub fn Stuck.note_hooks(edit self, before: [Item], wanted: [Motion], after: [Item], walls: [Link]) {
  still = Vector {}
  for i, item in before {
    was_refused = wanted[i].velocity != still and after[i].velocity == still
    is_caught = was_refused and item.velocity == still and not item.is_cut_by(walls)
    if is_caught and not @is_hooked(i) { @hooked.push(i) }
  }
}
