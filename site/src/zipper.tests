import ./link { joints_along, links_between }

fn six_links() -> List<Link> { links_between(joints_along([Vector(0, 0), Vector(150, 0)])) }

fn sample() -> Zipper { Zipper.of(six_links(), 2, 1) else panic("it fits") }

expect Zipper.of(six_links(), 2, 4) is not none
expect Zipper.of(six_links(), 2, 5) is none
expect Zipper.of(six_links(), 0, 0) is none

expect sample().opening_length() == 50
expect [-1, 0, 1, 2, 4, 5].filter(notch => sample().can_slide_to(notch)) == [0, 2, 4]

test "opening one place seals another" {
  var zipper = sample()
  expect [0, 1, 2, 3, 4, 5].filter(link => zipper.is_open(link)) == [1, 2]
  zipper.slide_to(4)
  expect [0, 1, 2, 3, 4, 5].filter(link => zipper.is_open(link)) == [4, 5]
}

test "a place on a zipper is measured in links" {
  expect sample().point_at(2.5).distance_to(Vector(62.5, 0)) < 0.001
  expect sample().point_at(6.0).distance_to(Vector(150, 0)) < 0.001
  expect sample().distance_along(Vector(62.5, 40)).is_near(2.5, 0.001)
  expect sample().distance_along(Vector(900, -40)).is_near(6.0, 0.001)
}
