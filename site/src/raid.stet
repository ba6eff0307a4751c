// The state of the raid that's being played.
import extra/undo
import ./attempt { Attempt }
import ./bag { Tug }
import ./progress
import ./puzzle { outcome_of }
import ./puzzles { puzzles }
import ./tumble { step_seconds }

pub var number: Int = progress.first_unraided else 0
pub var attempt = Attempt(puzzles[@number].hang())
var history = undo.History<Attempt>.new()

pub live puzzle = puzzles[@number]
pub live can_undo = @history.can_undo()
pub live bag = @attempt.bag
pub live outcome = outcome_of(@bag)
pub live is_ready = @attempt.is_ready()

pub fn open(number: Int) {
  @number = number
  @attempt = Attempt(puzzles[number].hang())
  @history.clear()
}

pub fn pull(tug: Tug) {
  before = @attempt
  if @attempt.tug(tug) { @history.record(before) }
}

pub fn take_back() { @history.undo(edit @attempt) }

// A restart can be undone, as a tug can.
pub fn restart() {
  if @attempt.tugs == 0 { return }
  @history.record(@attempt)
  @attempt = Attempt(@puzzle.hang())
}

fn step() {
  if @attempt.bag.is_settled { return }
  @attempt.step()
  if outcome_of(@attempt.bag) == :feast { progress.add_win(@puzzle, @attempt.tugs) }
}

task tumble_until_settled {
  run while not @bag.is_settled

  var last_frame = await Window.next_frame(), seconds_owed = 0.0
  loop {
    now = await Window.next_frame()

    // A hidden tab gets no frames, so a long gap counts as a short one.
    seconds_owed += min(now - last_frame, 100.0) / 1000.0
    last_frame = now
    while seconds_owed >= step_seconds {
      step()
      seconds_owed -= step_seconds
    }
  }
}
