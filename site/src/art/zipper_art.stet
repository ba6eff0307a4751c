// Draws a zipper: its shut stretches, its two sliders, and the cord and ring that tie them
// together.
import ../link { link_length }
import ../vector { Vector }
import ../zipper { Zipper }
import ./paths { placed, through }

pub table Tape | label: Str | color: Literal {
  gold         | "gold"     | "#f5b53f"
  blue         | "blue"     | "#4cc3e8"
  pink         | "pink"     | "#f58ab8"
  violet       | "violet"   | "#a995ff"
}

pub fn tape_of(zipper: Int) -> Tape { Tape.all[zipper] }

pub const halo_radius = 21.0
const cord_drop = 24.0

// In this file, `place` is a notch that needn't be whole, since a zipper can be held between two.
pub fn ring_position(zipper: Zipper, place: F64) -> Vector {
  var across = zipper.point_at(place + F64(zipper.span)) - zipper.point_at(place)

  // A made zipper can double back, so that both of its sliders are in one place.
  if across.length() < 1.0 { across = Vector(1, 0) }
  aside = Vector(-across.y, across.x) / across.length()
  zipper.point_at(place + F64(zipper.span) / 2.0) + aside * cord_drop
}

pub fn stretch(zipper: Zipper, from: F64, to: F64) -> Text {
  var points: List<Vector> = [zipper.point_at(from)]
  for i, link in zipper.links {
    if from < F64(i) < to { points.push(link.from) }
  }

  points.push(zipper.point_at(to))
  through(points)
}

pub view ZipperArt(zipper: Zipper, place: F64, tape: Tape) {
  live end = place + F64(zipper.span)
  live ring = ring_position(zipper, place)

  <g style.color={tape.color}>
    <Teeth zipper={zipper} from={0.0} to={place}/>
    <Teeth zipper={zipper} from={@end} to={F64(zipper.links.size)}/>
    <path class="cord" d={through([zipper.point_at(place), @ring, zipper.point_at(@end)])}/>
    <Slider tip={zipper.point_at(place)} toward={zipper.point_at(place + 0.5)}/>
    <Slider tip={zipper.point_at(@end)} toward={zipper.point_at(@end - 0.5)}/>
  </g>
}

// A ring is drawn apart from its zipper, so that it can go above everything else in the bag.
pub view RingArt(zipper: Zipper, place: F64, tape: Tape) {
  <g class="pull" style.color={tape.color} transform={placed(ring_position(zipper, place))}>
    <circle class="halo" r={halo_radius}/>
    <circle class="ring-edge" r="11"/>
    <circle class="ring" r="11"/>
  </g>
}

view Teeth(zipper: Zipper, from: F64, to: F64) {
  live line = stretch(zipper, from, to)

  <path class="fold" d={@line}/>
  <path class="tape" d={@line}/>

  // The offset keeps each tooth in its place while the stretch's start moves.
  <path class="teeth" d={@line} stroke-dashoffset={from * F64(link_length)}/>
}

view Slider(tip: Vector, toward: Vector) {
  <g class="slider" transform={placed(tip, (toward - tip).degrees())}>
    <path d="M 2 -5 Q 2 -8 -2 -8 L -17 -5.5 V 5.5 L -2 8 Q 2 8 2 5 Z"/>
    <path d="M -12 0 H -4"/>
  </g>
}
