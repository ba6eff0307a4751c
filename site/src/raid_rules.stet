// A raid is all of the play at one bag, through every Undo and restart. A made bag can be renamed,
// won, edited or deleted meanwhile, in the workshop or in another tab. `Raid.follow` is told of
// each such change, and whatever comes of it is decided here.
import extra/undo
import ./advice { Advice, advise }
import ./attempt { Attempt, Source }
import ./puzzle { Puzzle, outcome_of }
import ./trial { highest_par }
import ./tugs { Tug }

pub type Raid {
  pub readonly attempt: Attempt,
  history: undo.History<Attempt>,
  // The bag as it's saved now. This is none if it has been deleted, or sewn or packed differently.
  saved: Puzzle?,
  has_had_par: Bool,
  advice: Advice? = none,
}
  // Advice was worked out for this very bag, as it is now, and never for a draft.
  claim if @advice is some(it) {
    it == advice_for(@attempt) and not @attempt.puzzle.is_draft()
  }

  // The player can always do what it says.
  claim if @advice is not none {
    @attempt.bag.is_settled and outcome_of(@attempt.bag) == :undecided
  }
  claim if @advice is some(:make(tug)) { @attempt.bag.can_tug(tug) }

  // Only a tug, an Undo or a restart moves an opening or changes the count.
  claim every method except [tug, take_back, restart] {
    identical(@attempt.bag.seams, old @attempt.bag.seams) and @attempt.plan == old @attempt.plan
  }

  // Neither a hint nor a change to the saved bag moves anything.
  claim every method except [tug, step, take_back, restart] {
    identical(@attempt.bag, old @attempt.bag)
  }

pub fn Raid.new(source: Source, puzzle: Puzzle) -> Raid {
  claim result.attempt.tugs == 0 and identical(result.attempt.bag, puzzle.hang())

  Raid {
    attempt: Attempt(source, puzzle),
    history: undo.History<Attempt>.new(),
    saved: puzzle,
    has_had_par: not puzzle.is_draft(),
  }
}

// `saved` is none for a bag that has been deleted.
pub fn Raid.follow(edit self, take saved: Puzzle?) {
  @saved = if saved is some(it) and it.is_made_like(@attempt.puzzle) { it } else { none }
  if not @puzzle().is_draft() { @has_had_par = true }
}

// The bag that the player is shown. It takes each new name or par. If it's no longer the one that's
// saved, the raid goes on with the attempt's own.
pub fn Raid.puzzle(self) -> read Puzzle { @saved else @attempt.puzzle }

// Whether choosing this bag again only restarts it. Otherwise it needs a new raid, with nothing to
// undo, since the wins that Undo could bring back would no longer count.
pub fn Raid.can_go_on(self) -> Bool {
  saved = @saved else return false
  has_lost_par = @has_had_par and saved.is_draft()
  not has_lost_par
}

pub type Reward = stars | too_long_for_par | not_kept

// What a win that's on show has come to.
pub fn Raid.reward(self) -> Reward {
  saved = @saved else return :not_kept
  if not saved.is_draft() { return :stars }

  // A shorter win would have given the bag a par, unless another tab has edited it.
  if @attempt.tugs > highest_par { :too_long_for_par } else { :not_kept }
}

// Advice is held back while the bag is a draft, and is good again if its par comes back.
pub fn Raid.hint(self) -> Advice? {
  claim if @puzzle().is_draft() { result is none } else { result == @advice }

  if @puzzle().is_draft() { none } else { @advice }
}

pub fn Raid.ask_for_hint(edit self) {
  if not @attempt.is_ready() or @advice is not none { return }

  // The bag may have got its par, or a shorter one, since this attempt began.
  @attempt.take_up(@puzzle())
  if not @attempt.puzzle.is_draft() { @advice = advice_for(@attempt) }
}

fn advice_for(attempt: Attempt) -> Advice { advise(attempt.bag, attempt.puzzle.route) }

pub fn Raid.tug(edit self, tug: Tug) {
  spec is_accepted = (old @attempt).is_ready() and (old @attempt).bag.can_tug(tug)
  claim if is_accepted {
    @attempt.plan == old @attempt.plan + [tug]
  } else {
    identical(@attempt, old @attempt)
  }

  before = @attempt
  if not @attempt.tug(tug) { return }
  @history.record(before)
  @advice = none
}

pub fn Raid.step(edit self) { @attempt.step() }
pub fn Raid.can_undo(self) -> Bool { @history.can_undo() }

pub fn Raid.take_back(edit self) {
  @history.undo(edit @attempt)
  @advice = none
}

// A restart can be undone, as a tug can.
pub fn Raid.restart(edit self) {
  if @attempt.tugs == 0 { return }
  @history.record(@attempt)
  @attempt = Attempt(@attempt.source, @puzzle())
  @advice = none
}
