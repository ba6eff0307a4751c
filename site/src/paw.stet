// The zipper that the player is holding, by the pointer or by the keys. Nothing in the bag moves
// until it's let go, so a tug counts once however much the player dithers.
import ./art/zipper_art { halo_radius, ring_position }
import ./raid
import ./sound
import ./tugs { Tug }
import ./vector { Vector }
import ./zipper { Zipper }

const ring_reach = 42.0
const tape_reach = 22.0

type Part = ring(zipper: Int) | teeth(zipper: Int)

// `offset` is how far along the opening it was grabbed, so that it doesn't jump under the pointer.
type Holder = keys | pointer(id: Int, offset: F64)

data Grip { zipper: Int, place: F64, holder: Holder }

var grip: Grip? = none

pub live held = @grip?.zipper
live zippers = raid.bag.seams.zippers

// The notch that a zipper would be at, if the player let go now.
pub fn notch_of(zipper: Int) -> Int {
  if @grip is some(grip) and grip.zipper == zipper { return grip.place.round().to_int_clamped() }
  @zippers[zipper].notch
}

// Where to draw an opening. A held one clings to each notch, which shows where it will end up.
pub fn place_of(zipper: Int) -> F64 {
  notch = F64(notch_of(zipper))
  if @grip is some(grip) and grip.zipper == zipper {
    return notch + 16.0 * (grip.place - notch).powi(5)
  }

  notch
}

fn ring_distance(zipper: Zipper, point: Vector) -> F64 {
  ring_position(zipper, F64(zipper.notch)).distance_to(point)
}

fn tape_distance(zipper: Zipper, point: Vector) -> F64 {
  zipper.point_at(zipper.distance_along(point)).distance_to(point)
}

fn nearest(distances: [F64], reach: F64) -> Int? {
  distances.find_where(distance => distance <= reach and distances.all(other => distance <= other))
}

// A ring is easy to catch, but not from another zipper that's nearer than the ring's halo is.
fn part_at(zippers: [Zipper], point: Vector) -> Part? {
  to_rings = zippers.map(it => ring_distance(it, point))
  to_tapes = zippers.map(it => tape_distance(it, point))
  tape = nearest(to_tapes, tape_reach)
  ring = nearest(to_rings, ring_reach) else return :teeth(try tape)
  if tape is some(other) and other != ring and to_tapes[other] < to_rings[ring] - halo_radius {
    return :teeth(other)
  }

  :ring(ring)
}

// Takes hold of the ring at `point`. A press on a zipper's teeth brings its opening there.
pub fn press(id: Int, point: Vector) {
  if not raid.is_ready or @grip?.holder is some(:pointer(_, _)) { return }

  match part_at(@zippers, point) {
    some(:ring(zipper)) =>
      grab(zipper, id, @zippers[zipper].distance_along(point) - F64(@zippers[zipper].notch))
    some(:teeth(zipper)) => grab(zipper, id, F64(@zippers[zipper].span) / 2.0)
    none => return
  }

  drag(id, point)
}

fn grab(zipper: Int, id: Int, offset: F64) {
  @grip = Grip { zipper, place: F64(@zippers[zipper].notch), holder: :pointer(id, offset) }
}

pub fn drag(id: Int, point: Vector) {
  if @grip is some(grip) and grip.holder is :pointer(holder, offset) and holder == id {
    zipper = @zippers[grip.zipper]
    place = (zipper.distance_along(point) - offset).clamp(0.0, F64(zipper.last_notch()))
    move_to(Grip { ..grip, place })
  }
}

pub fn is_held_by(id: Int) -> Bool { @grip?.holder is some(:pointer(holder, _)) and holder == id }
pub fn is_held_by_keys() -> Bool { @grip?.holder is some(:keys) }

pub fn nudge(zipper: Int, notches: Int) {
  if not raid.is_ready or @grip?.holder is some(:pointer(_, _)) { return }
  notch = (notch_of(zipper) + notches).clamp(0, @zippers[zipper].last_notch())
  move_to(Grip { zipper, place: F64(notch), holder: :keys })
}

fn move_to(grip: Grip) {
  before = notch_of(grip.zipper)
  @grip = grip
  if notch_of(grip.zipper) != before { sound.play(:tooth) }
}

pub fn let_go() {
  zipper = @held else return
  tug = Tug(zipper, notch_of(zipper))
  @grip = none
  raid.pull(tug)
}

pub fn cancel() { @grip = none }

// A button that's released over another window is never reported.
task cancel_on_leaving {
  loop {
    await Window.wait_for(["blur"])
    cancel()
  }
}
