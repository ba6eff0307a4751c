// Tells trembling from traveling. An item that trembles goes over the same few units again and
// again, but one that's on its way keeps coming to somewhere new, however slowly.
import ./vector { Vector }

const leeway = 0.5

// Even the slowest roll goes farther than this in the time that it takes to judge a tremble.
const widest = 20.0

// The box that an item has been keeping to, with a little leeway all round.
pub type Haunt { left: F64, right: F64, top: F64, bottom: F64 }

pub fn Haunt.around(point: Vector) -> Haunt {
  (x, y) = (point.x, point.y)
  Haunt { left: x - leeway, right: x + leeway, top: y - leeway, bottom: y + leeway }
}

// A box that's too large for a tremble holds nothing.
pub fn Haunt.holds(self, point: Vector) -> Bool {
  claim if result { @left <= point.x <= @right and @top <= point.y <= @bottom }
  claim if result { @right - @left <= 20.0 and @bottom - @top <= 20.0 }

  is_small = @right - @left <= widest and @bottom - @top <= widest
  is_small and @left <= point.x <= @right and @top <= point.y <= @bottom
}

// Grows to take in a new place, or starts again from there if it can't.
pub fn Haunt.following(self, point: Vector) -> Haunt {
  if @holds(point) { return self }
  fresh = Haunt.around(point)
  grown = Haunt {
    left: min(@left, fresh.left),
    right: max(@right, fresh.right),
    top: min(@top, fresh.top),
    bottom: max(@bottom, fresh.bottom),
  }

  if grown.holds(point) { grown } else { fresh }
}
