// The rules for sewing a bag. The workshop asks here about each edit, and so does a link that's
// opened.
import ./item { Item }
import ./link { Link }
import ./pattern { Piece, cloth_edge, has_hem_in_place, is_in_cloth, links_of, point }
import ./puzzle { Puzzle }
import ./tumble { seam_radius }

pub const most_points = 5

// The bag's bottom runs this many links each way from its middle.
pub const hem_reach = 11

pub table Fault    | reason: Str {
  bad_name         | "A name has 1 to 24 characters."
  long_tip         | "A tip has at most 120 characters."
  too_many_zippers | "A bag has at most three zippers, besides its hem."
  too_many_seams   | "A bag has at most four stitched seams."
  too_many_items   | "A bag holds at most sixteen items."
  not_one_hem      | "A bag always has one hem."
  hem_off_bottom   | "The hem has to stay on the bag's bottom."
  bad_point_count  | "A seam goes through two to five points."
  point_outside    | "A seam's points have to be inside the cloth."
  short_seam       | "That's too short to stitch."
  bad_span         | "An opening is two, three or four links long."
  short_zipper     | "A zipper has to be longer than its opening."
  bad_notch        | "An opening has to start on its zipper."
  item_outside     | "An item has to lie wholly inside the cloth."
  item_on_seam     | "An item and a seam can't touch, even where the seam is open."
  item_on_item     | "An item can't lie on another item."
}

// Returns a rule that the bag breaks, if there is one. Its route isn't looked at.
pub fn fault_in(puzzle: Puzzle) -> Fault? {
  if puzzle.name.is_blank() or puzzle.name.char_count() > 24 { return :bad_name }
  if puzzle.tip.char_count() > 120 { return :long_tip }
  if fault_in_pattern(puzzle.pattern) is some(fault) { return fault }
  if puzzle.contents.size > 16 { return :too_many_items }

  seams = puzzle.seams()
  fault_in_items(puzzle.items(), seams.stitches + seams.zippers.flat_map(zipper => zipper.links))
}

// A pattern with no fault is one that `sew` can make.
pub fn fault_in_pattern(pattern: [Piece]) -> Fault? {
  if pattern.count(piece => piece is :zipped(_, _, _)) > 3 { return :too_many_zippers }
  if pattern.count(piece => piece is :stitched(_)) > 4 { return :too_many_seams }
  if not has_hem_in_place(pattern) { return :not_one_hem }
  for piece in pattern {
    if fault_in_piece(piece) is some(fault) { return fault }
  }

  none
}

fn fault_in_piece(piece: Piece) -> Fault? {
  match piece {
    :stitched(corners) | :zipped(_, _, corners) => {
      if not 2 <= corners.size <= most_points { return :bad_point_count }
      if not corners.all(corner => is_in_cloth(point(corner))) { return :point_outside }
    }
    :hem(_, _, from, to) => {
      if from < -hem_reach or to > hem_reach { return :hem_off_bottom }
    }
  }

  length = links_of(piece).size
  match piece {
    :stitched(_) => if length == 0 { return :short_seam }
    :zipped(span, notch, _) | :hem(span, notch, _, _) => {
      if not 2 <= span <= 4 { return :bad_span }
      if length <= span { return :short_zipper }
      if notch > length - span { return :bad_notch }
    }
  }

  none
}

fn fault_in_items(items: [Item], links: [Link]) -> Fault? {
  for i, item in items {
    if not is_in_cloth(item.position) or touches(item, cloth_edge) { return :item_outside }
    if touches(item, links) { return :item_on_seam }
    if items[..i].any(other => overlap(item, other)) { return :item_on_item }
  }

  none
}

fn touches(item: Item, links: [Link]) -> Bool {
  links.any(link => link.distance_to(item.position) < item.radius() + seam_radius)
}

fn overlap(a: Item, b: Item) -> Bool {
  a.position.distance_to(b.position) < a.radius() + b.radius()
}
