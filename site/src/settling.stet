// When a tumble ends. `Settling.is_over` has the three rules, and the rest keeps their counts.
import ./haunt { Haunt }
import ./item { Item }
import ./tumble { steps_a_second }
import ./vector { Vector }

// The bag is calm while its swing has died away, and no item strays this far.
const calm_distance = 0.5
const calm_steps_to_settle = steps_a_second / 2

// Whatever still moves is halted this early in the calm, to see whether it starts again.
const calm_steps_to_halt = 12

// An item that has drifted this far by the end of the calm, and is still going, is creeping.
const creep_distance = 0.1

const steps_to_calm_down = 15 * steps_a_second
const trembling_steps_to_settle = 5 * steps_a_second
pub const longest_settling = 300 * steps_a_second

// For the last `steps`, every item has stayed by its place.
data Calm { places: List<Vector>, steps: Int = 0 }

// For the last `steps`, every item has kept to its haunt.
data Tremble { haunts: List<Haunt>, steps: Int = 0 }

// `steps` counts from the last tug, or from when the bag was hung.
pub type Settling { pub readonly steps: Int = 0, calm: Calm, tremble: Tremble }
  claim 0 <= @calm.steps <= @steps and 0 <= @tremble.steps <= @steps
  claim @calm.places.size == @tremble.haunts.size

pub fn Settling.is_over(self) -> Bool {
  // These say what the constants have to come to. Short of five minutes, a bag only settles after
  // half a second of calm, or five seconds of trembling that end fifteen or more after a tug.
  claim if result and @steps < 300 * steps_a_second {
    2 * @calm.steps >= steps_a_second
      or (@tremble.steps >= 5 * steps_a_second and @steps >= 15 * steps_a_second)
  }

  claim if not result { @steps < 300 * steps_a_second }

  is_at_rest = @calm.steps >= calm_steps_to_settle

  // A wedged pile can tremble without end, though it's first given time to calm down.
  only_trembles = @steps >= steps_to_calm_down and @tremble.steps >= trembling_steps_to_settle

  // A jam can churn for ever.
  is_out_of_time = @steps >= longest_settling
  is_at_rest or only_trembles or is_out_of_time
}

pub fn Settling.new(items: [Item]) -> Settling {
  Settling { calm: Calm.begun(items), tremble: Tremble.begun(items) }
}

pub fn Settling.calm_steps(self) -> Int { @calm.steps }
pub spec fn Settling.item_count(self) -> Int { @calm.places.size }

// On a gentle slope, a moving item crawls on and on, though a still one would stick.
pub fn Settling.halts_items(self) -> Bool { @is_over() or @calm.steps == calm_steps_to_halt }

// Cutting the swing short can set something rolling, so that's done while there's time to see it.
pub fn Settling.halts_swing(self) -> Bool { @is_over() or @calm.steps >= calm_steps_to_halt }

// This is for a tug. The calm is still measured from the places that it had before.
pub fn Settling.start_over(edit self, items: [Item]) {
  proved require items.size == @item_count()

  @calm.steps = 0
  @tremble = Tremble.begun(items)
  @steps = 0
}

// Counts a step that has left the items like this.
pub fn Settling.watch(edit self, items: [Item], is_swinging: Bool) {
  proved require items.size == @item_count()
  claim is_fair_count(old self, self, items)

  @calm.watch(items, is_swinging)
  @tremble.watch(items)
  @steps += 1
}

// A step only counts as calm if every item is still where it was when that count began. It only
// counts as trembling if no item has got anywhere new since that count began.
pub spec fn is_fair_count(before: Settling, after: Settling, items: [Item]) -> Bool {
  (calm, tremble) = (after.calm, after.tremble)
  is_calm = calm.steps == before.calm.steps + 1
    and identical(calm.places, before.calm.places)
    and every i, item in items { item.position.distance_to(calm.places[i]) <= 0.5 }
  is_trembling = tremble.steps == before.tremble.steps + 1
    and identical(tremble.haunts, before.tremble.haunts)
    and every i, item in items { tremble.haunts[i].holds(item.position) }
  after.steps == before.steps + 1
    and (calm.steps == 0 or is_calm)
    and (tremble.steps == 0 or is_trembling)
}

fn Calm.begun(items: [Item]) -> Calm { Calm { places: items.map(item => item.position) } }

fn Calm.watch(edit self, items: [Item], is_swinging: Bool) {
  is_creeping = @steps + 1 == calm_steps_to_settle and @is_any_creeping(items)
  if not is_swinging and @holds(items) and not is_creeping {
    @steps += 1
  } else {
    self = Calm.begun(items)
  }
}

fn Calm.holds(self, items: [Item]) -> Bool {
  require @places.size == items.size
  claim result == every i, item in items { item.position.distance_to(@places[i]) <= 0.5 }

  for i, item in items {
    is_still = item.position.distance_to(@places[i]) <= calm_distance
    if not is_still { return false }
  }

  true
}

fn Calm.is_any_creeping(self, items: [Item]) -> Bool {
  for i, item in items {
    drift = item.position - @places[i]
    if drift.length() > creep_distance and drift.dot(item.velocity) > 0.0 { return true }
  }

  false
}

fn Tremble.begun(items: [Item]) -> Tremble {
  Tremble { haunts: items.map(item => Haunt.around(item.position)) }
}

fn Tremble.watch(edit self, items: [Item]) {
  if @holds(items) {
    @steps += 1
  } else {
    @steps = 0
    for i, edit haunt in @haunts { haunt = haunt.following(items[i].position) }
  }
}

fn Tremble.holds(self, items: [Item]) -> Bool {
  require @haunts.size == items.size
  claim result == every i, item in items { @haunts[i].holds(item.position) }

  for i, item in items {
    if not @haunts[i].holds(item.position) { return false }
  }

  true
}
