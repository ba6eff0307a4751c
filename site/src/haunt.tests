// How many of these places were new, when an item came to each in turn.
fn new_places(track: [Vector]) -> Int {
  var haunt = Haunt.around(track[0]), count = 0
  for place in track {
    if not haunt.holds(place) { count += 1 }
    haunt = haunt.following(place)
  }

  count
}

test "a tremble soon covers no new ground, unless it's too wide" {
  to_and_fro = List.filled_by(100, i => Vector(F64(i % 2), 0.0))
  expect new_places(to_and_fro.map(place => place * 19.0)) == 1
  expect new_places(to_and_fro.map(place => place * 20.0)) == 99
}

test "a creep in any direction keeps coming to new ground" {
  stride = each(Vector(1, 0), Vector(-1, 0), Vector(0, 1), Vector(0, -1)) / 8.0
  expect new_places(List.filled_by(501, i => stride * F64(i))) == 100
}
