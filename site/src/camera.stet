// Converts between the screen, the scene and the bag. The scene shares the bag's origin, at the
// knot, but doesn't turn with it.
import ./bag { Bag }
import ./vector { Vector }

// This part of the scene is always in view. It's centered in the picture, and as large as will fit.
const corner = Vector(-340, -70)
const extent = Vector(680, 870)

pub const view_box = "{corner.x} {corner.y} {extent.x} {extent.y}"

pub fn screen_to_scene(pixel: Vector, picture: Vector) -> Vector {
  scale = min(picture.x / extent.x, picture.y / extent.y)
  (pixel - picture / 2.0) / scale + corner + extent / 2.0
}

pub fn bag_to_scene(bag: Bag, point: Vector) -> Vector {
  Vector(point.cross(bag.down()), point.dot(bag.down()))
}

pub fn scene_to_bag(bag: Bag, point: Vector) -> Vector {
  down = bag.down()
  Vector(down.y, -down.x) * point.x + down * point.y
}

// How far the bag is turned clockwise.
pub fn tilt_degrees(bag: Bag) -> F64 { 90.0 - bag.down().degrees() }
