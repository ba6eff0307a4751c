// Sews a bag's seams from a pattern. Every bag has the same outline, and its own seams inside.
import json { Json }
import ./link { Link, joints_along, links_between }
import ./seams { Seams }
import ./vector { Vector }
import ./zipper { Zipper }

// A hem is a zipper in the outline. Its ends are counted in links from the middle of the bottom.
pub type Piece =
  | stitched(corners: List<(Int, Int)>)
  | zipped(span: Size, notch: Size, corners: List<(Int, Int)>)
  | hem(span: Size, notch: Size, from: Int, to: Int)

pub Piece is Json

const right_side = joints_along([
  Vector(0, 540), Vector(110, 530), Vector(232, 490), Vector(246, 300), Vector(232, 105),
  Vector(90, 62), Vector(8, 30),
])

// The outline's joints go from the neck down the left side, and back up the right.
pub const outline = right_side[1..].reversed().map(joint => Vector(-joint.x, joint.y)) + right_side

// The outline, tied shut at the neck.
pub const cloth_edge = links_between(outline + [Vector(10, 30), Vector(-10, 30), outline[0]])

const longest_tack = 42.0

// A pattern has one hem, which comes last. Zippers are numbered in the pattern's order, so the hem
// also has the highest number. Colors and tugs go by those numbers, and people's links and saved
// bags hold such tugs, so the order can't change. Only these three functions know it.
pub fn has_hem_in_place(pattern: [Piece]) -> Bool {
  pattern.last() is some(:hem(_, _, _, _)) and pattern.count(it => it is :hem(_, _, _, _)) == 1
}

// Where the hem is among the pieces. A new piece goes in here, just before it.
pub fn hem_place(pattern: [Piece]) -> Int { pattern.size - 1 }

// The hem's number as a zipper.
pub fn hem_number(pattern: [Piece]) -> Int { pattern.count(piece => piece is :zipped(_, _, _)) }

// For a bag's seams, ask `Puzzle.seams`, which knows whether it's flipped.
pub fn sew_unflipped(pattern: [Piece]) -> Seams {
  chains = pattern.map(links_of)
  var seams = Seams(stitched_outline(pattern), [])
  for i, piece in pattern {
    match piece {
      :stitched(_) => seams.stitches.extend(chains[i])
      :zipped(span, notch, _) | :hem(span, notch, _, _) => {
        seams.zippers.push(Zipper.of(chains[i], span, notch) else panic("an opening doesn't fit"))
      }
    }

    if piece is :hem(_, _, _, _) {
      seams.hem_number = seams.zippers.size - 1
    } else {
      others = (chains[..i] + chains[i + 1..]).flat_map(chain => chain) + links_between(outline)
      seams.stitches.extend(tacks(chains[i], others))
    }
  }

  seams
}

pub fn point(corner: (Int, Int)) -> Vector { Vector(F64(corner.0), F64(corner.1)) }

// A line from inside the cloth to somewhere outside crosses the edge an odd number of times.
pub fn is_in_cloth(point: Vector) -> Bool {
  way_out = Link { from: point, to: Vector(1000.0, point.y) }
  cloth_edge.count(link => link.crosses(way_out)) % 2 == 1
}

// The outline's joint that's this many links to the right of the middle of the bottom.
pub fn bottom_joint(links: Int) -> Vector { outline[outline.size / 2 + links] }

pub fn Piece.corners(self) -> List<(Int, Int)> {
  match self {
    :stitched(corners) | :zipped(_, _, corners) => corners
    :hem(_, _, _, _) => []
  }
}

pub fn Piece.flipped(self) -> Piece {
  match self {
    :stitched(corners) => :stitched(corners.map(((x, y)) => (-x, y)))
    :zipped(span, notch, corners) => :zipped(span, notch, corners.map(((x, y)) => (-x, y)))
    :hem(span, notch, from, to) => :hem(span, @flipped_notch(notch), -to, -from)
  }
}

// A zipper's notches are mirrored along with it, but a hem's always count from the left.
pub fn Piece.flipped_notch(self, notch: Int) -> Int {
  if self is :hem(span, _, from, to) { to - from - span - notch } else { notch }
}

pub fn links_of(piece: Piece) -> List<Link> {
  match piece {
    :stitched(corners) | :zipped(_, _, corners) => links_between(joints_along(corners.map(point)))
    :hem(_, _, from, to) if from >= to => []
    :hem(_, _, from, to) => links_between(outline[outline.size / 2 + from..=outline.size / 2 + to])
  }
}

// The cloth's edge, apart from its hems.
fn stitched_outline(pattern: [Piece]) -> List<Link> {
  hems = pattern.filter(piece => piece is :hem(_, _, _, _)).flat_map(links_of)
  cloth_edge.filter(link => not hems.has(link))
}

// Stitches each end of a chain to the nearest other seam, if there's one close by.
fn tacks(chain: [Link], others: [Link]) -> List<Link> {
  var links = List<Link>()
  for end in [chain[0].from, chain[chain.size - 1].to] {
    var anchor = others[0].from
    for other in others {
      if other.distance_to(end) < anchor.distance_to(end) { anchor = other.nearest_to(end) }
    }

    // A tack is made of two links, since the physics counts on none being longer than a zipper's.
    if anchor.distance_to(end) <= longest_tack {
      links.extend(links_between([end, (end + anchor) / 2.0, anchor]))
    }
  }

  links
}
