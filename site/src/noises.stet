// Works out what could be heard between one moment and a slightly later one.
import ./item { Item }

pub type Noise = tooth | thud | clink | gulp | crash | fanfare

// An item that loses this much of its downward speed has hit something.
const audible_knock = 220.0

pub fn noises_between(before: [Item], after: [Item]) -> Set<Noise> {
  var noises = Set<Noise>()
  for i, item in after {
    if noise_of(before[i], item) is some(noise) { noises.add(noise) }
  }

  noises
}

fn noise_of(before: Item, after: Item) -> Noise? {
  if before.has_fallen { return none }
  if after.has_fallen and after.kind == :marshmallow { return :gulp }
  if after.has_fallen {
    return if after.kind.is_noisy { :crash } else { :thud }
  }

  if before.velocity.y - after.velocity.y < audible_knock { return none }
  if after.kind.is_noisy { :clink } else { :thud }
}
