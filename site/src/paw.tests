import ./advice { every_tug }
import ./puzzles { puzzles }

// A ring's halo is drawn this big, and a zipper's tape is 11 units wide.
const halo = 21.0
const half_tape = 5.5

// One bag's zippers as they start, and with each opening in turn at each of its other notches.
fn layouts(number: Int) -> List<List<Zipper>> {
  bag = puzzles[number].hang()
  [bag.seams.zippers] + every_tug(bag).map(tug => {
    var layout = copy bag.seams.zippers
    layout[tug.zipper].slide_to(tug.notch)
    layout
  })
}

fn rings_of(layout: [Zipper]) -> List<Vector> { layout.map(it => ring_position(it, F64(it.notch))) }

test "a press on bare teeth takes those teeth, wherever the openings are" {
  set_time_limit(120s)
  for layout in layouts(each(0..puzzles.size)) {
    rings = rings_of(layout)
    for i, zipper in layout {
      for number, link in zipper.links {
        point = (link.from + link.to) / 2.0
        is_covered = rings.any(ring => ring.distance_to(point) <= halo)
          or layout.count(it => it.links.any(other => other.distance_to(point) <= half_tape)) > 1

        // The links beside an opening are under its sliders.
        is_bare = not (zipper.notch - 1 <= number <= zipper.notch + zipper.span)
        if is_bare and not is_covered { expect part_at(layout, point) == :teeth(i) }
      }
    }
  }
}

test "a press in a ring's halo takes the nearest ring, whatever lies under it" {
  set_time_limit(120s)
  for layout in layouts(each(0..puzzles.size)) {
    rings = rings_of(layout)
    for i, ring in rings {
      for aside in [Vector(0, 0), Vector(20, 0), Vector(-20, 0), Vector(0, 20), Vector(0, -20)] {
        is_nearest = rings.count(it => it.distance_to(ring + aside) <= aside.length() + 0.1) == 1
        if is_nearest { expect part_at(layout, ring + aside) == :ring(i) }
      }
    }
  }
}

test "a press that just misses a ring still takes it, and one far from everything takes nothing" {
  layout = puzzles[0].hang().seams.zippers
  expect part_at(layout, rings_of(layout)[1] + Vector(0, 40)) == :ring(1)
  expect part_at(layout, Vector(0, 150)) is none
}
