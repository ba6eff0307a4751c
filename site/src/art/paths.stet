// Writes the attributes of SVG shapes.
import ../link { Link }
import ../vector { Vector }

pub fn coordinates(point: Vector) -> Text { "{point.x.to_fixed(1)} {point.y.to_fixed(1)}" }

pub fn placed(point: Vector, degrees: F64 = 0.0) -> Text {
  "translate({coordinates(point)}) rotate({degrees.to_fixed(1)})"
}

pub fn through(points: [Vector]) -> Text { "M " + points.map(coordinates).join(" L ") }

// Links that meet are joined into one line, so that a pattern of dashes runs on along them.
pub fn along(links: [Link]) -> Text {
  var path = ""
  for i, link in links {
    if i == 0 or links[i - 1].to != link.from { path.add("M {coordinates(link.from)} ") }
    path.add("L {coordinates(link.to)} ")
  }

  path
}
