// Whether a made bag is fit to play, and whether its par is true.
import ./bag { Bag }
import ./item { Kind }
import ./puzzle { Puzzle, after_tug, outcome_of }
import ./tugs { Tug }

// A longer win than this doesn't give a bag a par.
pub const highest_par = 12

pub type Snag = no_marshmallow | spills(kinds: List<Kind>)

pub fn Snag.reason(self) -> Text {
  match self {
    :no_marshmallow => "The bag needs a marshmallow."
    :spills(kinds) => {
      names = Kind.all.filter(kind => kinds.has(kind)).map(kind => {
        name = kind.label.lower_ascii()
        kinds.count(it => it == kind).with_noun(name, "{name}s")
      })

      "As the bag is hung, {names.join(" and ")} would fall out."
    }
  }
}

// Says why a bag that has just been hung can't be played, if it can't.
pub fn snag_in(hung: Bag) -> Snag? {
  claim (result is none) == is_fit_to_play(hung)

  if not hung.items.any(item => item.kind == :marshmallow) { return :no_marshmallow }
  if not hung.items.any(item => item.has_fallen) { return none }
  :spills(hung.items.filter(item => item.has_fallen).map(item => item.kind))
}

pub spec fn is_fit_to_play(hung: Bag) -> Bool {
  (any item in hung.items { item.kind == :marshmallow })
    and every item in hung.items { not item.has_fallen }
}

// Each tug is accepted while the raid is still undecided, and the last one wins it.
pub spec fn wins_on_last_tug(bag: Bag, plan: [Tug]) -> Bool {
  tug = plan.first() else return outcome_of(bag) == :feast
  next = after_tug(bag, tug) else return false
  outcome_of(bag) == :undecided and wins_on_last_tug(next, plan[1..])
}

// Hangs the bag, and plays its route out.
pub fn has_true_par(puzzle: Puzzle) -> Bool {
  claim result
    == (1 <= puzzle.par() <= 12
      and is_fit_to_play(puzzle.hang())
      and wins_on_last_tug(puzzle.hang(), puzzle.route))

  if not 1 <= puzzle.par() <= highest_par { return false }
  var bag = puzzle.hang()
  if snag_in(bag) is not none { return false }
  plan = puzzle.route
  for turn, tug in plan {
    invariant wins_on_last_tug(puzzle.hang(), plan) == wins_on_last_tug(bag, plan[turn..])

    if outcome_of(bag) != :undecided { return false }
    bag = after_tug(bag, tug) else return false
  }

  outcome_of(bag) == :feast
}

// The flipped route ought always to win, but that's only tested. So it's played before it's kept.
pub fn checked_flip(puzzle: Puzzle) -> Puzzle {
  claim result == Puzzle { ..puzzle.flipped(), route: result.route }
  claim result.is_draft() == not has_true_par(puzzle.flipped())
  claim result.is_draft() or result == puzzle.flipped()

  // Nobody gets a par from a flip that they didn't have, or that can't be met.
  claim result.is_draft() or (result.par() == puzzle.par() and has_true_par(result))

  flip = puzzle.flipped()
  if has_true_par(flip) { flip } else { flip.as_draft() }
}
