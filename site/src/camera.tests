import ./puzzles { puzzles }

expect screen_to_scene(Vector(0, 0), Vector(340, 435)) == Vector(-340, -70)
expect screen_to_scene(Vector(1100, 70), Vector(2000, 870)) == Vector(100, 0)
expect screen_to_scene(Vector(340, 500), Vector(340, 1000)) == Vector(340, 365)

test "the heavier side hangs lower, and a point converts there and back" {
  bag = puzzles[3].hang()  // The melon is on the right.
  (left, right) = (Vector(-200, 300), Vector(200, 300))
  expect bag_to_scene(bag, right).y > bag_to_scene(bag, left).y
  expect tilt_degrees(bag).is_near(10.7, 0.1)
  expect scene_to_bag(bag, bag_to_scene(bag, left)).distance_to(left) < 0.001
}
