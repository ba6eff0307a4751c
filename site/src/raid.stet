// The state of the raid that's being played.
import extra/undo
import ./attempt { Attempt, Source }
import ./keeping
import ./noises { noises_between }
import ./progress
import ./puzzle { outcome_of }
import ./puzzles { puzzles }
import ./sound
import ./trial { Snag, snag_in }
import ./tugs { Tug }
import ./tumble { step_seconds }

const fastest_pace = 4.0
const steps_to_look_still = 12

pub var attempt = first_attempt()
var history = undo.History<Attempt>.new()

// Whether the bag has had a par at any time in this raid.
var has_had_par = true

pub live source = @attempt.source
pub live can_undo = @history.can_undo()
pub live bag = @attempt.bag
pub live outcome = outcome_of(@bag)
pub live is_ready = @attempt.is_ready()

// A made bag can get a new name or par during a raid. If it's sewn differently or deleted, as in
// another tab, the raid goes on with the bag that was hung.
live hung = @attempt.puzzle

live latest = keeping.puzzle_of(@source)
pub live is_outdated = not (@latest is some(it) and it.is_made_like(@hung))
pub live puzzle = if @latest is some(it) and not @is_outdated { it } else { @hung }

// The bag may have become a draft since its hint was worked out.
pub live hint = if @puzzle.is_draft() { none } else { @attempt.hint }

// A new player is shown the first tug without having to ask.
pub live marked_tug: Tug? = match @hint {
  some(:make(tug)) => tug
  none if @source == :stock(0) and @attempt.tugs == 0 and progress.total_stars == 0 =>
    @puzzle.route[0]
  else => none
}

tested claim if @puzzle.is_draft() { @hint is none and @marked_tug is none }

fn first_attempt() -> Attempt {
  number = progress.first_unraided else 0
  Attempt(:stock(number), puzzles[number])
}

// Leaves a bag that has been deleted.
pub fn abandon() {
  @attempt = first_attempt()
  @history.clear()
}

// If a made bag can't be played, this says why, and the raid goes on as it was. A received one
// can't be mended in the workshop, so it opens all the same.
pub fn open(source: Source) -> Snag? {
  chosen = keeping.puzzle_of(source) else return none
  has_lost_par = @has_had_par and chosen.is_draft()
  if source == @source and chosen.is_made_like(@hung) and not has_lost_par {
    restart()
    return none
  }

  fresh = Attempt(source, chosen)
  is_made = keeping.own_bag(source)?.origin is some(:made)
  if is_made and snag_in(fresh.bag) is some(snag) { return snag }
  @attempt = fresh
  @history.clear()
  @has_had_par = not chosen.is_draft()
  none
}

// A par can come from a win, from the workshop's Undo, or from another tab.
task notice_par {
  run while not @puzzle.is_draft()

  @has_had_par = true
}

pub fn pull(tug: Tug) {
  before = @attempt
  if @attempt.tug(tug) { @history.record(before) }
}

pub fn take_back() {
  @history.undo(edit @attempt)
  @attempt.drop_hint()
}

// A restart can be undone, as a tug can.
pub fn restart() {
  if @attempt.tugs == 0 { return }
  @history.record(@attempt)
  @attempt = Attempt(@source, @puzzle)
}

pub fn ask_for_hint() { @attempt.ask_for_hint(@puzzle) }

fn step() {
  if @attempt.bag.is_settled { return }
  before = @attempt.bag.items
  @attempt.step()
  for noise in noises_between(before, @attempt.bag.items) { sound.play(noise) }
  if outcome_of(@attempt.bag) == :feast { celebrate(@attempt) }
}

fn celebrate(win: Attempt) {
  proved require outcome_of(win.bag) == :feast

  progress.add_win(win)
  keeping.add_win(win)
  sound.play(:fanfare)
}

// A long tumble is dull to wait for, and so is a bag that already looks still, so both are hurried.
fn pace() -> F64 {
  if @bag.settling.calm_steps() >= steps_to_look_still { return fastest_pace }
  (F64(@bag.settling.steps) * step_seconds / 2.0).clamp(1.0, fastest_pace)
}

task tumble_until_settled {
  run while not @bag.is_settled

  var last_frame = await Window.next_frame(), seconds_owed = 0.0
  loop {
    now = await Window.next_frame()

    // A hidden tab gets no frames, so a long gap counts as a short one.
    seconds_owed += pace() * min(now - last_frame, 100.0) / 1000.0
    last_frame = now
    while seconds_owed >= step_seconds {
      step()
      seconds_owed -= step_seconds
    }
  }
}
