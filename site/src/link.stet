// Every seam of the bag is a chain of short, straight links.
import ./vector { Vector }

// Each link of a zipper is this long, so an opening can be measured by counting links.
pub const link_length = 25

pub data Link { from: Vector, to: Vector }

pub fn Link.nearest_to(self, point: Vector) -> Vector {
  along = @to - @from
  reach = (point - @from).dot(along)
  if reach <= 0.0 { return @from }
  if reach >= along.dot(along) { return @to }
  @from + along * (reach / along.dot(along))
}

pub fn Link.distance_to(self, point: Vector) -> F64 { @nearest_to(point).distance_to(point) }

pub fn Link.mirrored(self) -> Link { Link { from: @from.mirrored(), to: @to.mirrored() } }

// A point that's exactly on the line counts as being on one side of it. So a path through the joint
// between two links crosses one of them, and can't slip between. In a mirror it's the other side.
fn Link.separates(self, a: Vector, b: Vector, is_in_mirror: Bool) -> Bool {
  along = @heading()
  side = if is_in_mirror { -1.0 } else { 1.0 }
  (side * along.cross(a - @from) > 0.0) != (side * along.cross(b - @from) > 0.0)
}

// Upright links all count as pointing down. Otherwise a point on two that were sewn opposite ways
// would be between them, and could never leave.
fn Link.heading(self) -> Vector {
  if @from.x == @to.x and @to.y < @from.y { @from - @to } else { @to - @from }
}

// Points square across the link, toward the side that `point` counts as being on.
pub fn Link.side_toward(self, point: Vector) -> Vector {
  along = @heading()
  if along.cross(point - @from) > 0.0 {
    Vector(-along.y, along.x)
  } else {
    Vector(along.y, -along.x)
  }
}

pub fn Link.crosses(self, other: Link) -> Bool { @crosses_as_seen(other, false) }

// This is for `Seams`, which sees a flipped bag in a mirror. That only changes the answer if an end
// is exactly on the other's line.
pub fn Link.crosses_as_seen(self, other: Link, is_in_mirror: Bool) -> Bool {
  @separates(other.from, other.to, is_in_mirror) and other.separates(@from, @to, is_in_mirror)
}

pub fn links_between(joints: [Vector]) -> List<Link> {
  List.filled_by(max(joints.size - 1, 0), i => Link { from: joints[i], to: joints[i + 1] })
}

// Lays links end to end along a path whose corners have been rounded, and returns their joints. The
// chain stops less than one link short of the path's end.
pub fn joints_along(corners: [Vector]) -> List<Vector> {
  require corners.size >= 2

  var joints: List<Vector> = [corners[0]], latest = corners[0]
  for stretch in links_between(rounded(rounded(rounded(corners)))) {
    while latest.distance_to(stretch.to) >= F64(link_length) - 0.001 {
      latest = next_joint(latest, stretch)
      joints.push(latest)
    }
  }

  joints
}

// This is Chaikin's method, which cuts off each corner and keeps both ends.
fn rounded(corners: [Vector]) -> List<Vector> {
  var points: List<Vector> = [corners[0]]
  for side in links_between(corners) {
    points.push(side.from * 0.75 + side.to * 0.25)
    points.push(side.from * 0.25 + side.to * 0.75)
  }

  points.push(corners[corners.size - 1])
  points
}

// Finds where `stretch` leaves the circle that one link can reach from `joint`.
fn next_joint(joint: Vector, stretch: Link) -> Vector {
  heading = (stretch.to - stretch.from) / stretch.from.distance_to(stretch.to)
  offset = joint - stretch.from
  aside = heading.cross(offset)
  onward = (F64(link_length * link_length) - aside * aside).sqrt()
  stretch.from + heading * (heading.dot(offset) + onward)
}
