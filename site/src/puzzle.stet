// A puzzle is a packed bag, and how a raid on it turns out.
import json { Json }
import ./bag { Bag }
import ./item { Item, Kind }
import ./pattern { Piece, hem_number, hem_place, sew_unflipped }
import ./seams { Seams }
import ./tugs { Tug }
import ./vector { Vector }

pub data Puzzle {
  key name: Text,
  tip: Text,
  pattern: List<Piece>,
  contents: List<(Kind, Int, Int)>,
  // A draft has none.
  route: List<Tug>,
  // Everything above is already as it's shown. This only has the physics break its ties the other
  // way, so that a flipped bag plays as an exact mirror image, and its route still wins.
  is_flipped: Bool = false,
}

// People keep links, so this form has to stay readable.
pub Puzzle is Json {
  is_saved = true
  omits_defaults = true
}

pub fn Puzzle.par(self) -> Int { @route.size }
pub fn Puzzle.is_draft(self) -> Bool { @route.is_empty() }
pub fn Puzzle.as_draft(self) -> Puzzle { Puzzle { ..self, route: [] } }

// Such bags play alike, whatever they're called.
pub fn Puzzle.is_made_like(self, other: Puzzle) -> Bool {
  claim result == (self == Puzzle { ..other, name: @name, tip: @tip, route: @route })

  @pattern == other.pattern and @contents == other.contents and @is_flipped == other.is_flipped
}

// The bag's mirror image about its middle line, with the route that wins it.
pub fn Puzzle.flipped(self) -> Puzzle {
  claim result.name == @name and result.tip == @tip and result.par() == @par()

  // So a flip is always saved, even if the bag looks the same both ways round.
  claim not result.is_made_like(self)

  (hem, number) = (@pattern[hem_place(@pattern)], hem_number(@pattern))
  Puzzle {
    ..self,
    pattern: @pattern.map(piece => piece.flipped()),
    contents: @contents.map(((kind, x, y)) => (kind, -x, y)),
    route: @route.map(tug => {
      if tug.zipper == number { Tug(number, hem.flipped_notch(tug.notch)) } else { tug }
    }),
    is_flipped: not @is_flipped,
  }
}

pub proof fn flips_back(puzzle: Puzzle) {
  claim if puzzle.flipped() returns flip {
    if flip.flipped() returns back { back == puzzle }
  }
}

// A flipped bag is sewn the way round that it was, and then flipped. Otherwise a tack that's as
// near to both sides would go to the same side as before.
pub fn Puzzle.seams(self) -> Seams {
  if not @is_flipped { return sew_unflipped(@pattern) }
  sew_unflipped(@pattern.map(piece => piece.flipped())).flipped()
}

pub fn Puzzle.items(self) -> List<Item> {
  @contents.map(((kind, x, y)) => Item { kind, position: Vector(F64(x), F64(y)) })
}

pub fn Puzzle.hang(self) -> Bag {
  var bag = Bag(@seams(), @items())
  bag.settle()
  bag
}

pub type Outcome = undecided | feast | caught

pub fn outcome_of(bag: Bag) -> Outcome {
  spec is_quiet = every item in bag.items { not (item.kind.is_noisy and item.has_fallen) }
  spec has_all = every item in bag.items { item.kind != :marshmallow or item.has_fallen }
  claim (result == :caught) == not is_quiet
  claim (result == :feast) == (is_quiet and has_all and bag.is_settled)

  if culprit(bag) is not none { return :caught }
  are_any_left = bag.items.any(item => item.kind == :marshmallow and not item.has_fallen)
  if are_any_left or not bag.is_settled { :undecided } else { :feast }
}

// Something noisy that has fallen out.
pub fn culprit(bag: Bag) -> Kind? {
  bag.items.first_where(item => item.kind.is_noisy and item.has_fallen)?.kind
}

// Returns the bag as it will be once it has settled after this tug, or none if the tug is refused.
pub fn after_tug(take bag: Bag, tug: Tug) -> Bag? {
  if not bag.tug(tug) { return none }
  bag.settle()
  bag
}
