// The bag swings toward the lean that its weights call for.
import ./tumble { steps_a_second }

// A swing has died away once it's this near its lean, and slow.
const calm_swing = 4000

// `tilt` is measured as a lean is, and `speed` is how much it changes in a second.
pub data Swing { tilt: Int, speed: Int = 0 }

// This is a damped spring, which overshoots a little.
pub fn Swing.step_toward(edit self, lean: Int) {
  @speed += (36 * (lean - @tilt) - 7 * @speed) / steps_a_second
  @tilt += @speed / steps_a_second
}

pub fn Swing.has_died_at(self, lean: Int) -> Bool {
  (lean - @tilt).abs() < calm_swing and @speed.abs() < 4 * calm_swing
}
