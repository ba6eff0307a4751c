// The tool that's in the maker's hand, and where it points. A seam is pinned out point by point,
// and the bag doesn't change until it's finished.
import ./alterations { Tool, with_new }
import ./hand
import ./pattern { is_in_cloth, point }
import ./sewing { Fault, fault_in, most_points }
import ./vector { Vector }
import ./workshop

// A second pin this near the last one finishes the seam.
const pin_reach = 15.0

pub var tool: Tool? = none
pub var spot = (0, 300)
pub var pins: List<(Int, Int)> = []

// The pointer that's down, and where it went down.
var press: (Int, Vector)? = none

// The seam or the item as it would be, with the needle where it is.
pub live spots: List<(Int, Int)> = match @press {
  some((_, from)) if is_stroke_from(from) => [spot_at(from), @spot]
  else => if is_at_last_pin() { @pins } else { @pins + [@spot] }
}

pub live would_fit = match @tool {
  some(tool) if tool is :item(_) or @spots.size >= 2 => fault_with(tool, @spots) is none
  else => is_in_cloth(point(@spot))
}

fn fault_with(new: Tool, at: [(Int, Int)]) -> Fault? {
  fault_in(with_new(workshop.puzzle, new, at).0)
}

fn is_at_last_pin() -> Bool {
  @pins.last() is some(last) and point(last).distance_to(point(@spot)) < pin_reach
}

// A stroke of the pointer makes a straight seam in one go.
fn is_stroke_from(from: Vector) -> Bool {
  @tool is some(:zipper) | some(:stitches)
    and @pins.is_empty()
    and from.distance_to(point(@spot)) > 2.0 * pin_reach
}

// Picking the tool that's in hand puts it down.
pub fn pick(new: Tool) {
  was = @tool
  if not finish() { return }
  workshop.forget_refusal()
  if was == new { return }

  // If there's no room for one more, it's kinder to say so before it has been drawn.
  fault = fault_with(new, [@spot])
  if fault is some(lack) and lack is :too_many_zippers | :too_many_seams | :too_many_items {
    return workshop.refuse(lack.reason)
  }

  hand.clear()
  @tool = new
  Window.focus("needle")
}

pub fn put_down() {
  @tool = none
  @pins = []
  @press = none
}

pub fn nudge(right: Int, down: Int) {
  @spot = ((@spot.0 + right).clamp(-260, 260), (@spot.1 + down).clamp(10, 560))
}

// Puts an item or a pin where the needle is.
pub fn prick() {
  held = @tool else return
  if held is :item(_) {
    _ = add(held, [@spot])
    return
  }

  if is_at_last_pin() {
    if @pins.size >= 2 { _ = finish() }
    return
  }

  if not is_in_cloth(point(@spot)) { return workshop.refuse(Fault.point_outside.reason) }
  workshop.forget_refusal()
  @pins.push(@spot)
  if @pins.size == most_points { _ = finish() }
}

// Sews the seam that's pinned out, if there is one, and puts the tool down. Returns false if the
// seam is refused, and then it can be drawn again.
pub fn finish() -> Bool {
  if @tool is some(held) and @pins.size >= 2 { return add(held, copy @pins) }
  put_down()
  true
}

fn add(new: Tool, at: [(Int, Int)]) -> Bool {
  (form, handle) = with_new(workshop.puzzle, new, at)
  @pins = []
  if not workshop.revise(form) { return false }
  put_down()
  hand.focus_on(handle)
  true
}

fn spot_at(at: Vector) -> (Int, Int) {
  (at.x.round().to_int_clamped(), at.y.round().to_int_clamped())
}

pub fn pointer_down(id: Int, at: Vector) {
  if @press is not none { return }
  @press = (id, at)
  Window.focus("needle")
  @spot = spot_at(at)
}

pub fn pointer_move(id: Int, at: Vector) {
  if @press is none or @press?.0 == id { @spot = spot_at(at) }
}

pub fn pointer_up(id: Int) {
  (pressed, from) = @press else return
  if pressed != id { return }
  @press = none
  if @tool is some(held) and is_stroke_from(from) {
    _ = add(held, [spot_at(from), @spot])
  } else {
    prick()
  }
}

pub fn pointer_cancel() { @press = none }
