// The raid that's being played, kept in step with the clock and with the saved bags.
import ./attempt { Attempt, Source }
import ./keeping
import ./noises { noises_between }
import ./progress
import ./puzzle { outcome_of }
import ./puzzles { puzzles }
import ./raid_rules { Raid }
import ./sound
import ./trial { Snag, snag_in }
import ./tugs { Tug }
import ./tumble { step_seconds }

const fastest_pace = 4.0
const steps_to_look_still = 12

var current = first_raid()

pub live attempt = @current.attempt
pub live source = @attempt.source
pub live bag = @attempt.bag
pub live outcome = outcome_of(@bag)
pub live is_ready = @attempt.is_ready()
pub live puzzle = @current.puzzle()
pub live can_undo = @current.can_undo()
pub live hint = @current.hint()
pub live reward = @current.reward()

// A new player is shown the first tug without having to ask.
pub live marked_tug: Tug? = match @hint {
  some(:make(tug)) => tug
  none if @source == :stock(0) and @attempt.tugs == 0 and progress.total_stars == 0 =>
    @puzzle.route[0]
  else => none
}

tested claim if @puzzle.is_draft() { @hint is none and @marked_tug is none }

// This runs before the page is drawn again, so a change is never shown late.
task follow_saved_bag {
  restart on keeping.puzzle_of(@source)

  @current.follow(keeping.puzzle_of(@source))
}

fn first_raid() -> Raid {
  number = progress.first_unraided else 0
  Raid(:stock(number), puzzles[number])
}

// Leaves a bag that has been deleted.
pub fn abandon() { @current = first_raid() }

// If a made bag can't be played, this says why, and the raid goes on as it was. A received one
// can't be mended in the workshop, so it opens all the same.
pub fn open(source: Source) -> Snag? {
  chosen = keeping.puzzle_of(source) else return none
  if source == @source {
    // "Try it" may just have saved an edit, which the task hasn't yet seen.
    @current.follow(chosen)
    if @current.can_go_on() {
      restart()
      return none
    }
  }

  fresh = Raid(source, chosen)
  is_made = keeping.own_bag(source)?.origin is some(:made)
  if is_made and snag_in(fresh.attempt.bag) is some(snag) { return snag }
  @current = fresh
  none
}

pub fn pull(tug: Tug) { @current.tug(tug) }
pub fn take_back() { @current.take_back() }
pub fn restart() { @current.restart() }
pub fn ask_for_hint() { @current.ask_for_hint() }

fn step() {
  if @current.attempt.bag.is_settled { return }
  before = @current.attempt.bag.items
  @current.step()
  for noise in noises_between(before, @current.attempt.bag.items) { sound.play(noise) }
  if outcome_of(@current.attempt.bag) == :feast { celebrate(@current.attempt) }
}

fn celebrate(win: Attempt) {
  proved require outcome_of(win.bag) == :feast

  progress.add_win(win)
  keeping.add_win(win)
  sound.play(:fanfare)
}

// A long tumble is dull to wait for, and so is a bag that already looks still, so both are hurried.
fn pace() -> F64 {
  if @bag.settling.calm_steps() >= steps_to_look_still { return fastest_pace }
  (F64(@bag.settling.steps) * step_seconds / 2.0).clamp(1.0, fastest_pace)
}

task tumble_until_settled {
  run while not @bag.is_settled

  var last_frame = await Window.next_frame(), seconds_owed = 0.0
  loop {
    now = await Window.next_frame()

    // A hidden tab gets no frames, so a long gap counts as a short one.
    seconds_owed += pace() * min(now - last_frame, 100.0) / 1000.0
    last_frame = now
    while seconds_owed >= step_seconds {
      step()
      seconds_owed -= step_seconds
    }
  }
}
