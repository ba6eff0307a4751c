import json { Json }
import ./link { Link }
import ./vector { Vector }

// Everything in the bag is round. The three widths go through gaps of two, three and four links.
pub table Kind | label: Str    | width: u8 | grams: u16 | is_noisy: Bool {
  marshmallow  | "Marshmallow" | 36        | 50         | false
  cup          | "Tin cup"     | 36        | 100        | true
  apple        | "Apple"       | 58        | 200        | false
  kettle       | "Kettle"      | 58        | 400        | true
  pot          | "Pot"         | 82        | 700        | true
  melon        | "Melon"       | 82        | 1200       | false
}

pub Kind is Json

// Positions are in the bag's own frame, which turns with it. The knot that it hangs by is at the
// origin, so x is negative on its left side.
pub data Item {
  kind: Kind,
  position: Vector,
  velocity: Vector = Vector {},
  // These are in radians, and only matter to the drawing.
  angle: F64 = 0.0,
  spin: F64 = 0.0,
  has_fallen: Bool = false,
}

// How the physics wants an item to move for one step.
pub data Motion { velocity: Vector, spin: F64 }

pub fn Item.radius(self) -> F64 { F64(@kind.width) / 2.0 }

pub fn Item.mirrored(self) -> Item {
  Item {
    ..self,
    position: @position.mirrored(),
    velocity: @velocity.mirrored(),
    angle: -@angle,
    spin: -@spin,
  }
}

pub fn Item.is_cut_by(self, links: [Link]) -> Bool {
  links.any(link => link.distance_to(@position) < @radius())
}

pub fn Motion.mirrored(self) -> Motion { Motion { velocity: @velocity.mirrored(), spin: -@spin } }
