// Converts between the screen, the scene and the bag. The scene shares the bag's origin, at the
// knot, but doesn't turn with it.
import ./bag { Bag }
import ./vector { Vector }

// This part of the scene is always in view. It's centered in the picture, and as large as will fit.
const corner = Vector(-340, -70)
const extent = Vector(680, 870)

pub const view_box = "{corner.x} {corner.y} {extent.x} {extent.y}"

// The workshop shows just the bag.
const close_corner = Vector(-280, -60)
const close_extent = Vector(560, 650)

pub const close_up_box = "{close_corner.x} {close_corner.y} {close_extent.x} {close_extent.y}"

pub fn screen_to_scene(pixel: Vector, picture: Vector) -> Vector {
  in_view(pixel, picture, corner, extent)
}

pub fn screen_to_close_up(pixel: Vector, picture: Vector) -> Vector {
  in_view(pixel, picture, close_corner, close_extent)
}

fn in_view(pixel: Vector, picture: Vector, top_left: Vector, size: Vector) -> Vector {
  scale = min(picture.x / size.x, picture.y / size.y)
  (pixel - picture / 2.0) / scale + top_left + size / 2.0
}

pub fn bag_to_scene(bag: Bag, point: Vector) -> Vector {
  Vector(point.cross(bag.down()), point.dot(bag.down()))
}

pub fn scene_to_bag(bag: Bag, point: Vector) -> Vector {
  down = bag.down()
  Vector(down.y, -down.x) * point.x + down * point.y
}

// How far the bag is turned clockwise.
pub fn tilt_degrees(bag: Bag) -> F64 { 90.0 - bag.down().degrees() }
