import ./item { Kind }
import ./vector { Vector }

fn falling(kind: Kind) -> Item { Item { kind, position: Vector {}, velocity: Vector(0, 500) } }
fn stopped(kind: Kind) -> Item { Item { kind, position: Vector {} } }
fn fallen(kind: Kind) -> Item { Item { ..falling(kind), has_fallen: true } }

expect noise_of(falling(:pot), falling(:pot)) is none
expect noise_of(falling(:pot), stopped(:pot)) == Noise.clink
expect noise_of(falling(:pot), fallen(:pot)) == Noise.crash
expect noise_of(fallen(:pot), fallen(:pot)) is none
expect noise_of(falling(:melon), fallen(:melon)) == Noise.thud
expect noise_of(falling(:marshmallow), fallen(:marshmallow)) == Noise.gulp
