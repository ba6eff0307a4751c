// The physics, which works out how fast each item wants to go. It uses a fixed step and only the
// arithmetic that every browser rounds alike, so the same tugs always have the same result.
import ./item { Item, Motion }
import ./link { Link, link_length }
import ./seams { Seams }
import ./stuck { Stuck }
import ./vector { Vector }
import ./zipper { Zipper }

pub const steps_a_second = 120
pub const step_seconds = 1.0 / F64(steps_a_second)

const gravity = 2000.0
pub const seam_radius = 3.0

// Things this near each other could meet within a step.
const contact_range = 8.0

// Any distance under this could be just rounding.
const hair = 0.000001

const solver_rounds = 8
const right_of_way = 12.0

const top_falling_speed = 760.0
const top_unsquashing_speed = 90.0

// Canvas is slow to roll on, which stops an item from skipping over a gap that it fits.
const top_rolling_speed = 190.0
const rolling_friction = 30.0
const rolling_drag = 1.2

// Anything slower sticks. Otherwise an item could creep too slowly for the bag to notice.
const slowest_roll = 0.5

// `normal` points toward `item`, from `other` or else from a wall. `gap` is negative for an
// overlap.
data Contact { item: Int, other: Int?, normal: Vector, gap: F64, impulse: F64 = 0.0 }

// Returns how each item should move for the next step. `walls` has the seams' shut links, and
// `down` is a unit vector.
pub fn propose_motions(
  items: [Item],
  seams: Seams,
  walls: [Link],
  down: Vector,
  stuck: Stuck,
) -> List<Motion> {
  if not seams.is_flipped { return solve(items, walls, seams.zippers, down, stuck) }

  // The solver takes the walls in order, so it isn't quite even-handed, and a tumble can turn that
  // into a lost win. So a flipped bag's motions are worked out for the bag that it mirrors.
  unflipped = seams.flipped()
  images = items.map(item => item.mirrored())
  solve(images, unflipped.walls(), unflipped.zippers, down.mirrored(), stuck)
    .map(motion => motion.mirrored())
}

fn solve(
  items: [Item],
  walls: [Link],
  zippers: [Zipper],
  down: Vector,
  stuck: Stuck,
) -> List<Motion> {
  pull = down * (gravity * step_seconds)
  var motions = items.map(item => {
    Motion { velocity: (item.velocity + pull).limited_to(top_falling_speed), spin: item.spin }
  })

  gives = gives_of(items, zippers)
  var contacts = find_contacts(items, walls, zippers, stuck)
  for _ in 0..solver_rounds {
    for edit contact in contacts { push_apart(edit contact, gives, edit motions) }
  }

  for i, item in items {
    support = contacts.first_where(it => it.impulse > 0.0 and (it.item == i or it.other == i))
    if support is some(contact) {
      roll(edit motions[i], item, if contact.item == i { contact.normal } else { -contact.normal })
    }
  }

  // A pile can shove harder than two seams push back, which would force an item between them.
  for contact in contacts {
    i = contact.item
    if contact.other is not none or stuck.is_pinched(i) { continue }
    stride = motions[i].velocity * step_seconds
    could_sink = contact.gap + seam_radius < stride.length()
    if could_sink and is_too_tight(items[i], stride, walls) { motions[i].velocity = Vector {} }
  }

  motions
}

// Whether a stride would take an item between two shut places that are closer than it is wide.
fn is_too_tight(item: Item, stride: Vector, walls: [Link]) -> Bool {
  width = F64(item.kind.width)
  path = Link { from: item.position, to: item.position + stride }
  near = walls.filter(wall => wall.distance_to(path.from) < width + stride.length())
  for wall in near {
    for end in [wall.from, wall.to] {
      for other in near {
        gap = Link { from: end, to: other.nearest_to(end) }
        if gap.crosses(path) and end.distance_to(gap.to) < width { return true }
      }
    }
  }

  false
}

fn find_contacts(items: [Item], walls: [Link], zippers: [Zipper], stuck: Stuck) -> List<Contact> {
  var contacts = List<Contact>()
  for i, item in items {
    if item.has_fallen { continue }
    first = contacts.size
    add_wall_contacts(edit contacts, i, item, walls)

    // Things brush past the slider at a loose end, as the plans in people's links may need them to.
    // But once an item has been hooked there, sliders are solid for it, so it has them to rest on.
    if stuck.is_hooked(i) {
      for slider in zippers.flat_map(zipper => zipper.sliders()) {
        add_contact(edit contacts, i, none, item.position - slider, item.radius() + seam_radius)
      }
    }

    // While something shut is inside an item, the seams won't let it through any opening. So those
    // have to push back too, or it could be squeezed against one and stick there.
    if contacts[first..].any(contact => contact.gap < -seam_radius) {
      for zipper in zippers {
        add_wall_contacts(edit contacts, i, item, zipper.open_links())
      }
    }
  }

  for i, item in items {
    for j, other in items[..i] {
      if item.has_fallen or other.has_fallen { continue }
      clearance = item.radius() + other.radius()
      add_contact(edit contacts, i, j, item.position - other.position, clearance)
    }
  }

  contacts
}

fn add_wall_contacts(edit contacts: List<Contact>, index: Int, item: Item, walls: [Link]) {
  center = item.position
  clearance = item.radius() + seam_radius
  reach = clearance + contact_range + F64(link_length)
  for wall in walls {
    if (wall.from.y - center.y).abs() < reach and (wall.from.x - center.x).abs() < reach {
      add_contact(edit contacts, index, none, away_from(wall, center), clearance)
    }
  }
}

// A center that's right on a wall is no way from it, so it's taken to be a hair to one side.
fn away_from(wall: Link, center: Vector) -> Vector {
  away = center - wall.nearest_to(center)
  if away.dot(away) < hair * hair { wall.side_toward(center).limited_to(hair) } else { away }
}

fn add_contact(edit contacts: List<Contact>, item: Int, other: Int?, away: Vector, clearance: F64) {
  distance = away.length()
  if 0.0 < distance < clearance + contact_range {
    contacts.push(Contact { item, other, normal: away / distance, gap: distance - clearance })
  }
}

// Pushes just hard enough that the gap won't close within this step. Nothing bounces.
fn push_apart(edit contact: Contact, gives: [F64], edit motions: List<Motion>) {
  var relative = motions[contact.item].velocity, total_give = gives[contact.item]
  if contact.other is some(other) {
    relative -= motions[other].velocity
    total_give += gives[other]
  }

  shortfall = least_parting_speed(contact.gap) - relative.dot(contact.normal)
  impulse = max(shortfall / total_give, -contact.impulse)
  contact.impulse += impulse
  motions[contact.item].velocity += contact.normal * (impulse * gives[contact.item])
  if contact.other is some(other) {
    motions[other].velocity -= contact.normal * (impulse * gives[other])
  }
}

// An overlap is undone gently, so a zipper that closes under a pot lifts it and doesn't fling it.
fn least_parting_speed(gap: F64) -> F64 {
  if gap > 0.0 { return -gap / step_seconds }
  min(-0.2 * gap / step_seconds, top_unsquashing_speed)
}

// How easily each item is shoved. This goes by size and not by weight, since the solver would let a
// melon sink into a marshmallow that's 24 times lighter.
fn gives_of(items: [Item], zippers: [Zipper]) -> List<F64> {
  var gives = items.map(item => 1.0 / item.radius())

  // Two items that lean on each other over a gap would stay there as an arch, so one has to win.
  for zipper in zippers {
    if next_through(zipper, items) is some(i) { gives[i] /= right_of_way }
  }

  gives
}

// Of the items that are at an opening and narrow enough for it, the one nearest its middle.
fn next_through(zipper: Zipper, items: [Item]) -> Int? {
  middle = zipper.opening_middle()
  var next: Int? = none, least = F64.infinity()
  for i, item in items {
    if item.has_fallen or item.kind.width > zipper.opening_length() { continue }
    distance = item.position.distance_to(middle)
    if distance < min(least, F64(zipper.opening_length()) / 2.0 + item.radius()) {
      next = i
      least = distance
    }
  }

  next
}

fn roll(edit motion: Motion, item: Item, normal: Vector) {
  speed = motion.velocity.length()
  slowed = speed - (rolling_friction + rolling_drag * speed) * step_seconds
  allowed = if speed < slowest_roll { 0.0 } else { min(slowed, top_rolling_speed) }
  motion.velocity = motion.velocity.limited_to(allowed)
  motion.spin = normal.cross(motion.velocity) / item.radius()
}
