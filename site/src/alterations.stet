// The changes that a maker can ask for. Each only proposes a bag, which the rules may then refuse.
import ./item { Kind }
import ./pattern { Piece, hem_place, links_of }
import ./puzzle { Puzzle }
import ./sewing { hem_reach }

pub type Tool = item(Kind) | zipper | stitches
pub type End = left | right

pub fn Tool.label(self) -> Str {
  match self {
    :item(kind) => kind.label
    :zipper => "Zipper"
    :stitches => "Seam"
  }
}

// Something that can be taken hold of. A piece is known by its place in the pattern.
pub type Handle =
  | item(number: Int)
  | seam(piece: Int)
  | corner(piece: Int, number: Int)
  | ring(piece: Int)
  | hem_end(piece: Int, end: End)

pub fn Handle.piece(self) -> Int? {
  match self {
    :item(_) => none
    :seam(piece) | :corner(piece, _) | :ring(piece) | :hem_end(piece, _) => piece
  }
}

// Returns the bag with something new in it, and that thing's handle. An item goes at the first
// spot.
pub fn with_new(take puzzle: Puzzle, tool: Tool, spots: [(Int, Int)]) -> (Puzzle, Handle) {
  if tool is :item(kind) {
    puzzle.contents.push((kind, spots[0].0, spots[0].1))
    return (puzzle, :item(puzzle.contents.size - 1))
  }

  before_hem = hem_place(puzzle.pattern)
  puzzle.pattern.insert(
    before_hem,
    if tool == :zipper { :zipped(2, 0, spots) } else { :stitched(spots) },
  )
  (puzzle, :seam(before_hem))
}

pub fn without(take puzzle: Puzzle, handle: Handle) -> Puzzle {
  match handle {
    :item(number) => _ = puzzle.contents.remove(number)
    :corner(piece, number) =>
      change_corners(edit puzzle.pattern[piece], corners => _ = corners.remove(number))
    :seam(piece) | :ring(piece) | :hem_end(piece, _) => _ = puzzle.pattern.remove(piece)
  }

  puzzle
}

// Moves an item, a point or a whole seam. The hem and the rings go by links, and not by this.
pub fn shifted(take puzzle: Puzzle, handle: Handle, right: Int, down: Int) -> Puzzle {
  match handle {
    :item(number) => {
      (kind, x, y) = puzzle.contents[number]
      puzzle.contents[number] = (kind, x + right, y + down)
    }
    :seam(piece) | :corner(piece, _) => change_corners(edit puzzle.pattern[piece], corners => {
      for i in 0..corners.size {
        if handle == :seam(piece) or handle == :corner(piece, i) {
          corners[i] = (corners[i].0 + right, corners[i].1 + down)
        }
      }
    })
    :ring(_) | :hem_end(_, _) => {}
  }

  puzzle
}

// Adds a point in the middle of a seam's longest stretch.
pub fn with_extra_corner(take puzzle: Puzzle, piece: Int) -> Puzzle {
  change_corners(edit puzzle.pattern[piece], corners => {
    sides = List.filled_by(corners.size - 1, i => (i, corners[i], corners[i + 1]))
    (i, a, b) =
      sides.max_by(((_, from, to)) => (to.0 - from.0).pow(2) + (to.1 - from.1).pow(2)) else return
    corners.insert(i + 1, ((a.0 + b.0) / 2, (a.1 + b.1) / 2))
  })

  puzzle
}

pub fn with_opening(take puzzle: Puzzle, piece: Int, span: Size, notch: Int) -> Puzzle {
  set_opening(edit puzzle.pattern[piece], span, notch)
  puzzle
}

// Moves one end of the hem, as far as the bottom goes. The opening stays put unless it's pushed.
pub fn with_hem_end(take puzzle: Puzzle, piece: Int, end: End, joint: Int) -> Puzzle {
  :hem(span, notch, from, to) = puzzle.pattern[piece] else return puzzle
  at = joint.clamp(-hem_reach, hem_reach)
  puzzle.pattern[piece] = if end == :left {
    :hem(span, notch, at, to)
  } else {
    :hem(span, notch, from, at)
  }

  with_opening(puzzle, piece, span, if end == :left { notch + from - at } else { notch })
}

fn change_corners(edit piece: Piece, change: fn(edit List<(Int, Int)>)) {
  match edit piece {
    :stitched(corners) | :zipped(_, _, corners) => change(edit corners)
    :hem(_, _, _, _) => return
  }

  if piece is :zipped(span, notch, corners) and corners.size >= 2 {
    set_opening(edit piece, span, notch)
  }
}

// An opening stops at the end of its zipper, so one that's in the way of a change is pushed along.
fn set_opening(edit piece: Piece, span: Size, notch: Int) {
  at = max(0, min(notch, links_of(piece).size - span))
  match piece {
    :zipped(_, _, corners) => piece = :zipped(span, at, corners)
    :hem(_, _, from, to) => piece = :hem(span, at, from, to)
    :stitched(_) => {}
  }
}
