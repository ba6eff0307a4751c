// A tug is one move of the game. A plan is a list of them, and a bag's route is the shortest plan
// that's known to win it.

// This slides the opening of one zipper to a notch. Both are counted from 0.
pub data Tug { zipper: Int, notch: Int }

pub fn Tug.new(zipper: Int, notch: Int) -> Tug { Tug { zipper, notch } }

// Links and saved bags hold each tug as a pair of numbers.
pub Tug is StandIn {
  fn stand_in(self) -> (Int, Int) { (@zipper, @notch) }
  fn from_stand_in(take pair: (Int, Int)) -> Tug? { Tug(pair.0, pair.1) }
}
