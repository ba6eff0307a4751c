// One go at a puzzle: the bag, the tugs that it has had, and where things have landed.
import ./bag { Bag }
import ./camera { bag_to_scene }
import ./item { Kind }
import ./puzzle { Puzzle, outcome_of }
import ./puzzles { puzzles }
import ./tugs { Tug }

// `x` is in the scene.
pub data Landing { key item: Int, kind: Kind, x: F64 }

// A bag is one of the sixteen, or else is on the player's shelf. Names needn't differ.
pub type Source = stock(number: Int) | shelf(id: Int)

pub type Attempt {
  pub readonly source: Source,
  pub readonly puzzle: Puzzle,
  pub readonly bag: Bag,
  pub readonly tugs: Int = 0,
  pub readonly plan: List<Tug> = [],
  pub readonly landings: List<Landing> = [],
}
  claim if @source is :stock(number) { 0 <= number < puzzles.size and @puzzle == puzzles[number] }
  claim @plan.size == @tugs

  // An attempt stays with its bag, and only a tug moves an opening or changes the count.
  claim every method { @source == old @source and @puzzle.is_made_like(old @puzzle) }
  claim every method except [tug] {
    @tugs == old @tugs and @plan == old @plan and identical(@bag.seams, old @bag.seams)
  }

  // The bag only changes by its own tugs and steps, so what's proved of those holds in play.
  claim every method except [tug, step] { identical(@bag, old @bag) }

pub fn Attempt.new(source: Source, puzzle: Puzzle) -> Attempt {
  require if source is :stock(number) { 0 <= number < puzzles.size and puzzle == puzzles[number] }
  claim result.source == source and result.puzzle == puzzle
  claim identical(result.bag, puzzle.hang()) and result.tugs == 0

  Attempt { source, puzzle, bag: puzzle.hang() }
}

pub fn Attempt.is_ready(self) -> Bool { @bag.is_settled and outcome_of(@bag) == :undecided }

// Returns false if the tug is refused, and then it isn't counted.
pub fn Attempt.tug(edit self, tug: Tug) -> Bool {
  claim result == (outcome_of(old @bag) == :undecided and (old @bag).can_tug(tug))
  claim if result { @tugs == old @tugs + 1 } else { identical(self, old self) }
  claim if result { identical(some(@bag), tugged(old @bag, tug)) }
  claim if result { @plan == old @plan + [tug] }

  if not @is_ready() or not @bag.tug(tug) { return false }
  @tugs += 1
  @plan.push(tug)
  true
}

// A claim can't call `Bag.tug` itself, since that edits the bag.
fn tugged(take bag: Bag, tug: Tug) -> Bag? {
  if bag.tug(tug) { bag } else { none }
}

pub fn Attempt.step(edit self) {
  claim identical(@bag, stepped(old @bag))

  @bag.step()
  for i, item in @bag.items {
    if item.has_fallen and not @landings.any(landing => landing.item == i) {
      @landings.push(Landing { item: i, kind: item.kind, x: bag_to_scene(@bag, item.position).x })
    }
  }
}

fn stepped(take bag: Bag) -> Bag {
  bag.step()
  bag
}

// Takes the name, tip and route of a later form of the same made bag.
pub fn Attempt.take_up(edit self, form: Puzzle) {
  if @source is :shelf(_) and form.is_made_like(@puzzle) { @puzzle = form }
}

// The raccoon waits under the hem's opening.
pub fn Attempt.waiting_place(self) -> F64 {
  hem = @bag.seams.zippers[@bag.seams.hem_number else return 0.0]
  bag_to_scene(@bag, hem.opening_middle()).x.clamp(-230.0, 230.0)
}
