// The seams decide what may pass. The physics only proposes moves, and has to ask here about each.
import ./link { Link, link_length }
import ./vector { Vector }
import ./zipper { Zipper }

// Whatever has to favor one side is given the seams, and favors the other side if they're flipped.
pub type Seams {
  pub stitches: List<Link>,
  pub zippers: List<Zipper>,
  // Which of the zippers is the hem.
  pub hem_number: Int? = none,
  pub readonly is_flipped: Bool,
}

pub fn Seams.new(take stitches: List<Link>, take zippers: List<Zipper>) -> Seams {
  Seams { stitches, zippers, is_flipped: false }
}

// In this program, `mirrored` only reflects a shape about the middle line. `flipped` is the
// workshop's Flip, which does two things more. It has the hem's notches still count from the left,
// and it has a bag break its ties the other way.
pub fn Seams.flipped(self) -> Seams {
  var zippers = @zippers.map(zipper => zipper.mirrored())
  if @hem_number is some(hem) { zippers[hem] = zippers[hem].reversed() }
  stitches = @stitches.map(link => link.mirrored())
  Seams { stitches, zippers, hem_number: @hem_number, is_flipped: not @is_flipped }
}

// Every link that's shut, whether it's stitched or zipped.
pub fn Seams.walls(self) -> List<Link> {
  var walls = copy @stitches
  for zipper in @zippers {
    for i, link in zipper.links {
      if not zipper.is_open(i) { walls.push(link) }
    }
  }

  walls
}

// A gap can be narrower than its opening is long, where the zipper bends or another seam divides
// it. So this measures the room that's really there.
fn Seams.has_room(self, width: Int, center: Vector) -> Bool {
  claim result == is_clear(self, width, center)

  radius = F64(width) / 2.0
  if @stitches.any(link => link.distance_to(center) < radius) { return false }
  for zipper in @zippers {
    for i, link in zipper.links {
      if not zipper.is_open(i) and link.distance_to(center) < radius { return false }
    }
  }

  true
}

// The rule of gaps, for an item whose center goes along `path`. It never crosses a shut link. It
// crosses an open one only if the opening is as long as the item is wide, and nothing that's shut
// is then inside the item.
pub spec fn keeps_to_gaps(seams: Seams, width: Int, path: Link) -> Bool {
  (every link in seams.stitches { not link.crosses_as_seen(path, seams.is_flipped) })
    and every zipper in seams.zippers { keeps_to_opening(seams, zipper, width, path) }
}

spec fn keeps_to_opening(seams: Seams, zipper: Zipper, width: Int, path: Link) -> Bool {
  every i in 0..zipper.links.size {
    if zipper.links[i].crosses_as_seen(path, seams.is_flipped) {
      zipper.is_open(i) and width <= zipper.span * link_length and is_clear(seams, width, path.to)
    }
  }
}

spec fn is_clear(seams: Seams, width: Int, center: Vector) -> Bool {
  (every link in seams.stitches { not link.distance_to(center) < F64(width) / 2.0 })
    and every zipper in seams.zippers {
      every i in 0..zipper.links.size {
        zipper.is_open(i) or not zipper.links[i].distance_to(center) < F64(width) / 2.0
      }
    }
}

pub fn Seams.allow(self, width: Int, path: Link) -> Bool {
  claim result == keeps_to_gaps(self, width, path)

  not @stitches.any(link => @crosses(link, path))
    and @zippers.all(zipper => @let_past(zipper, width, path))
}

fn Seams.let_past(self, zipper: Zipper, width: Int, path: Link) -> Bool {
  claim result == keeps_to_opening(self, zipper, width, path)

  for i, link in zipper.links {
    if not @crosses(link, path) { continue }
    fits = zipper.is_open(i) and width <= zipper.opening_length() and @has_room(width, path.to)
    if not fits { return false }
  }

  true
}

fn Seams.crosses(self, link: Link, path: Link) -> Bool { link.crosses_as_seen(path, @is_flipped) }
