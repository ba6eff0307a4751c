// A zipper's two sliders are tied together, so its opening can move but can't grow or shrink.
import ./link { Link, link_length }
import ./vector { Vector }

// The opening covers `span` links, and begins at the link numbered `notch`.
pub type Zipper {
  pub readonly links: List<Link>,
  pub readonly span: Size,
  pub readonly notch: Size,
}
  // The whole opening is always on the zipper.
  claim 1 <= @span and @notch + @span <= @links.size
  claim every method { identical(@links, old @links) and @span == old @span }

// Returns none if the opening doesn't fit.
pub fn Zipper.of(take links: List<Link>, span: Size, notch: Size) -> Zipper? {
  claim (result is not none) == (1 <= span <= (old links).size - notch)
  claim if result is some(it) {
    identical(it.links, old links) and it.span == span and it.notch == notch
  }

  if span < 1 or notch + span > links.size { return none }
  Zipper { links, span, notch }
}

pub fn Zipper.last_notch(self) -> Int { @links.size - @span }
pub fn Zipper.opening_length(self) -> Int { @span * link_length }
pub fn Zipper.is_open(self, link: Int) -> Bool { @notch <= link < @notch + @span }
pub fn Zipper.open_links(self) -> [Link] { @links[@notch..@notch + @span] }

pub fn Zipper.sliders(self) -> List<Vector> { [@links[@notch].from, @links[@notch + @span - 1].to] }

pub fn Zipper.can_slide_to(self, notch: Int) -> Bool {
  0 <= notch <= @last_notch() and notch != @notch
}

pub fn Zipper.slide_to(edit self, notch: Int) {
  require 0 <= notch <= @last_notch()
  claim identical(@links, old @links) and @span == old @span
  claim every link: Int { @is_open(link) == (notch <= link < notch + old @span) }

  @notch = notch
}

// Notch 0 goes to the mirror image of where it was.
pub fn Zipper.mirrored(self) -> Zipper {
  Zipper { ..self, links: @links.map(link => link.mirrored()) }
}

// The same zipper, with its notches counted from the other end.
pub fn Zipper.reversed(self) -> Zipper {
  links = @links.reversed().map(link => Link { from: link.to, to: link.from })
  Zipper { links, span: @span, notch: @last_notch() - @notch }
}

// The change of notch, 1 or -1, that leads to whichever end lies farther in `direction`.
pub fn Zipper.step_toward(self, direction: Vector) -> Int {
  end_to_end = @links[@links.size - 1].to - @links[0].from
  if end_to_end.dot(direction) < 0.0 { -1 } else { 1 }
}

// The point that's `distance` links along, which needn't be a whole number.
pub fn Zipper.point_at(self, distance: F64) -> Vector {
  index = distance.floor().to_int_clamped(0, @links.size - 1)
  link = @links[index]
  link.from + (link.to - link.from) * (distance - F64(index))
}

pub fn Zipper.opening_middle(self) -> Vector { @point_at(F64(@notch) + F64(@span) / 2.0) }

// How many links along the zipper its nearest place to `point` is.
pub fn Zipper.distance_along(self, point: Vector) -> F64 {
  var nearest = 0
  for i, link in @links {
    if link.distance_to(point) < @links[nearest].distance_to(point) { nearest = i }
  }

  link = @links[nearest]
  F64(nearest) + link.from.distance_to(link.nearest_to(point)) / F64(link_length)
}
