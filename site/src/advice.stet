// Finds a hint. A full search would keep the player waiting, so this only tries a few likely plans,
// and plays each one out before it recommends it.
import ./bag { Bag }
import ./puzzle { outcome_of }
import ./tugs { Tug }
import ./tumble { steps_a_second }

// In a bag that never comes to rest, playing out every single tug in full would take minutes.
const steps_for_a_guess = 15 * steps_a_second

pub type Advice = make(Tug) | go_back

// The plans are each ending of the known route, shortest first, and then every single tug.
pub fn advise(bag: Bag, route: [Tug]) -> Advice {
  claim if result is :make(tug) { bag.can_tug(tug) }

  for first in reverse 0..route.size {
    if bag.can_tug(route[first]) and wins(bag, route[first..]) { return :make(route[first]) }
  }

  for tug in every_tug(bag) {
    if soon_empties(bag, tug) and wins(bag, [tug]) { return :make(tug) }
  }

  :go_back
}

pub fn every_tug(bag: Bag) -> List<Tug> {
  var tugs = List<Tug>()
  for i, zipper in bag.seams.zippers {
    for notch in 0..=zipper.last_notch() { tugs.push(Tug(i, notch)) }
  }

  tugs.filter(tug => bag.can_tug(tug))
}

fn soon_empties(start: Bag, tug: Tug) -> Bool {
  var bag = copy start
  if not bag.tug(tug) { return false }
  while not bag.is_settled and bag.settling.steps < steps_for_a_guess { bag.step() }
  bag.items.all(item => item.kind != :marshmallow or item.has_fallen)
}

// A tug is skipped if its opening is already there, as when the player has made it out of order.
fn wins(start: Bag, plan: [Tug]) -> Bool {
  var bag = copy start
  for tug in plan {
    if bag.tug(tug) { bag.settle() }
  }

  outcome_of(bag) == :feast
}
