// What the maker has chosen in the bag, and may be moving. As in play, nothing changes until it's
// let go, so a thing can be carried over others, and the whole move is one edit.
import ./alterations { Handle, without }
import ./handles { dragged, handle_at, handles_of, id_of, nudged }
import ./puzzle { Puzzle }
import ./vector { Vector }
import ./workshop

// A press that strays less than this only chooses a thing, and doesn't cost the bag its par.
const tap_reach = 10.0

type Holder = keys | pointer(id: Int, from: Vector, has_strayed: Bool)

// `form` is the bag as it would be, if the maker let go now.
data Grip { handle: Handle, base: Puzzle, form: Puzzle, holder: Holder }

var choice: Handle? = none
var last_grip: Grip? = none

// Another tab can change the bag under either of those.
pub live chosen: Handle? = if @choice is some(it) and handles_of(workshop.puzzle).has(it) {
  it
} else {
  none
}

live grip: Grip? = if @last_grip is some(it) and it.base.is_made_like(workshop.puzzle) {
  it
} else {
  none
}

pub live shown = @grip?.form else workshop.puzzle
pub live is_held_by_keys = @grip?.holder is some(:keys)

pub fn choose(handle: Handle) { @choice = handle }

pub fn focus_on(handle: Handle) {
  choose(handle)
  Window.focus(id_of(handle))
}

pub fn put_back() { @last_grip = none }

pub fn clear() {
  put_back()
  @choice = none
}

pub fn press(id: Int, at: Vector) {
  if @grip?.holder is some(:pointer(other, _, _)) and other != id { return }
  workshop.forget_refusal()
  base = workshop.puzzle
  handle = handle_at(base, at, @chosen) else {
    clear()
    return Window.focus("table")
  }

  focus_on(handle)
  @last_grip = Grip { handle, base, form: base, holder: :pointer(id, at, false) }
}

pub fn drag(id: Int, at: Vector) {
  held = @grip else return
  :pointer(holder, from, has_strayed) = held.holder else return
  if holder != id or not has_strayed and from.distance_to(at) < tap_reach { return }
  form = dragged(held.base, held.handle, from, at)
  @last_grip = Grip { ..held, form, holder: :pointer(id, from, true) }
}

pub fn is_held_by(id: Int) -> Bool {
  @grip?.holder is some(:pointer(holder, _, _)) and holder == id
}

pub fn nudge(handle: Handle, right: Int, down: Int) {
  if @grip is not none and not @is_held_by_keys { return }
  workshop.forget_refusal()
  choose(handle)
  form = nudged(@shown, handle, right, down)
  @last_grip = Grip { handle, base: workshop.puzzle, form, holder: :keys }
}

pub fn let_go() {
  form = Puzzle { ..workshop.puzzle, pattern: @shown.pattern, contents: @shown.contents }
  put_back()
  _ = workshop.revise(form)
}

pub fn remove(handle: Handle) {
  put_back()
  if not workshop.revise(without(workshop.puzzle, handle)) { return }

  // The focus would otherwise stay on whatever takes its place.
  if handle is :corner(piece, _) {
    focus_on(:seam(piece))
  } else {
    clear()
    Window.focus("table")
  }
}

// A button that's released over another window is never reported.
task put_back_on_leaving {
  loop {
    await Window.wait_for(["blur"])
    put_back()
  }
}
