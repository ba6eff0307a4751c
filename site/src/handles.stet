// Where a bag's handles are in the workshop, and what dragging or nudging each one does.
import ./alterations { End, Handle, shifted, with_hem_end, with_opening }
import ./art/zipper_art { ring_position, tape_of }
import ./pattern { Piece, bottom_joint, links_of, point }
import ./puzzle { Puzzle }
import ./sewing { hem_reach }
import ./vector { Vector }
import ./zipper { Zipper }

pub const knob_radius = 14.0

// A press this far from a thing's edge still takes it, since a finger is wide.
const slack = 20.0

// In the order that they're drawn, and that Tab takes them.
pub fn handles_of(puzzle: Puzzle) -> List<Handle> {
  var handles = List<Handle>()
  for i, piece in puzzle.pattern {
    handles.push(:seam(i))
    match piece {
      :stitched(corners) | :zipped(_, _, corners) => {
        for number in 0..corners.size { handles.push(:corner(i, number)) }
      }
      :hem(_, _, _, _) => for end in End.all { handles.push(:hem_end(i, end)) }
    }

    if piece is not :stitched(_) { handles.push(:ring(i)) }
  }

  List.filled_by(puzzle.contents.size, i => Handle.item(i)) + handles
}

pub fn id_of(handle: Handle) -> HtmlName {
  match handle {
    :item(number) => "item-{number}"
    :seam(piece) => "seam-{piece}"
    :corner(piece, number) => "corner-{piece}-{number}"
    :ring(piece) => "start-{piece}"
    :hem_end(_, end) => "hem-{end.name}"
  }
}

pub fn name_of(puzzle: Puzzle, handle: Handle) -> Text {
  match handle {
    :item(number) => puzzle.contents[number].0.label
    :seam(piece) => seam_name(puzzle.pattern, piece)
    :corner(piece, number) => "{seam_name(puzzle.pattern, piece)}, point {number + 1}"
    :ring(piece) => "{seam_name(puzzle.pattern, piece)}, ring"
    :hem_end(_, end) => "Hem, {end.name} end"
  }
}

fn seam_name(pattern: [Piece], piece: Int) -> Text {
  stitched = pattern[..piece].count(it => it is :stitched(_))
  match pattern[piece] {
    :stitched(_) => "Seam {stitched + 1}"
    :zipped(_, _, _) => {
      color = tape_of(piece - stitched).label
      "{color[..1].upper_ascii()}{color[1..]} zipper"
    }
    :hem(_, _, _, _) => "Hem"
  }
}

// Returns none for a stitched seam, and for a zipper that's too short for its opening.
pub fn zipper_of(piece: Piece) -> Zipper? {
  match piece {
    :stitched(_) => none
    :zipped(span, notch, _) | :hem(span, notch, _, _) => Zipper.of(links_of(piece), span, notch)
  }
}

fn joint_of(piece: Piece, end: End) -> Int {
  :hem(_, _, from, to) = piece else panic("only the hem has ends")
  if end == :left { from } else { to }
}

// A whole seam has no one place.
pub fn place_of(puzzle: Puzzle, handle: Handle) -> Vector? {
  match handle {
    :item(number) => point((puzzle.contents[number].1, puzzle.contents[number].2))
    :seam(_) => none
    :corner(piece, number) => point(puzzle.pattern[piece].corners()[number])
    :ring(piece) => zipper_of(puzzle.pattern[piece]).map(it => ring_position(it, F64(it.notch)))
    :hem_end(piece, end) => bottom_joint(joint_of(puzzle.pattern[piece], end))
  }
}

// This is negative for a point that's on it.
fn distance_to(puzzle: Puzzle, handle: Handle, at: Vector) -> F64 {
  if place_of(puzzle, handle) is some(place) {
    radius = if handle is :item(i) { F64(puzzle.contents[i].0.width) / 2.0 } else { knob_radius }
    return place.distance_to(at) - radius
  }

  links = links_of(puzzle.pattern[handle.piece() else panic("an item has a place")])
  (links.map(link => link.distance_to(at)).min() else F64.infinity()) - 5.0
}

// A knob or a ring that's right under the point comes first, since those are drawn on top. Where
// two seams share a spot, the one that's already chosen wins.
pub fn handle_at(puzzle: Puzzle, at: Vector, chosen: Handle?) -> Handle? {
  near = handles_of(puzzle).filter(handle => distance_to(puzzle, handle, at) <= slack)
  near.min_by(handle => {
    distance = distance_to(puzzle, handle, at)
    is_on_top = distance <= 0.0 and handle is :corner(_, _) | :ring(_) | :hem_end(_, _)
    (not is_on_top, distance.round().to_int_clamped(), handle.piece() != chosen?.piece())
  })
}

fn nearest_joint(at: Vector) -> Int {
  var nearest = 0
  for joint in -hem_reach..=hem_reach {
    if bottom_joint(joint).distance_to(at) < bottom_joint(nearest).distance_to(at) {
      nearest = joint
    }
  }

  nearest
}

fn whole(distance: F64) -> Int { distance.round().to_int_clamped() }

pub fn dragged(puzzle: Puzzle, handle: Handle, from: Vector, to: Vector) -> Puzzle {
  match handle {
    :ring(piece) => {
      zipper = zipper_of(puzzle.pattern[piece]) else panic("only a zipper has a ring")
      notches = whole(zipper.distance_along(to) - zipper.distance_along(from))
      with_opening(puzzle, piece, zipper.span, zipper.notch + notches)
    }
    :hem_end(piece, end) => with_hem_end(puzzle, piece, end, nearest_joint(to))
    else => shifted(puzzle, handle, whole(to.x - from.x), whole(to.y - from.y))
  }
}

// What an arrow key does. A ring or an end of the hem goes one link, however long the stride is.
pub fn nudged(puzzle: Puzzle, handle: Handle, right: Int, down: Int) -> Puzzle {
  match handle {
    :ring(piece) => {
      zipper = zipper_of(puzzle.pattern[piece]) else panic("only a zipper has a ring")
      step = zipper.step_toward(point((right.abs(), down.abs()))) * (right + down).clamp(-1, 1)
      with_opening(puzzle, piece, zipper.span, zipper.notch + step)
    }
    :hem_end(piece, end) => {
      with_hem_end(puzzle, piece, end, joint_of(puzzle.pattern[piece], end) + right.clamp(-1, 1))
    }
    else => shifted(puzzle, handle, right, down)
  }
}
