// The state of the raid that's being played.
import ./attempt { Attempt }
import ./bag { Tug }
import ./puzzle { outcome_of }
import ./puzzles { puzzles }
import ./tumble { step_seconds }

pub var attempt = Attempt(puzzles[0].hang())

pub live bag = @attempt.bag
pub live outcome = outcome_of(@bag)
pub live is_ready = @attempt.is_ready()

pub fn pull(tug: Tug) { _ = @attempt.tug(tug) }

task tumble_until_settled {
  run while not @bag.is_settled

  var last_frame = await Window.next_frame(), seconds_owed = 0.0
  loop {
    now = await Window.next_frame()

    // A hidden tab gets no frames, so a long gap counts as a short one.
    seconds_owed += min(now - last_frame, 100.0) / 1000.0
    last_frame = now
    while seconds_owed >= step_seconds {
      @attempt.step()
      seconds_owed -= step_seconds
    }
  }
}
