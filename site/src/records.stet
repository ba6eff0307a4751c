// The player's best results on the sixteen bags, and the stars that a result earns.
import json { Json }
import ./attempt { Attempt }
import ./puzzle { outcome_of }

// Each bag is known by its name, so that the bags can be put in another order.
pub type Records { pub readonly fewest_tugs: Map<Text, Int> = Map() }
pub Records is Json

pub fn Records.new() -> Records { Records {} }

// This takes the attempt itself, so that no caller can pass the wrong bag or the wrong count.
pub fn Records.add_win(edit self, attempt: Attempt) {
  proved require outcome_of(attempt.bag) == :feast

  // A made or received bag may have the same name as one of the sixteen.
  proved require attempt.source is :stock(_)
  spec won = attempt.puzzle.name
  claim @fewest_tugs.get(won) == min(attempt.tugs, (old @fewest_tugs).get(won) else attempt.tugs)
  claim every other, now in @fewest_tugs { other == won or (old @fewest_tugs).get(other) == now }

  // No record is ever lost or made worse.
  claim every other, best in old @fewest_tugs {
    @fewest_tugs.get(other) is some(now) and now <= best
  }

  (name, tugs) = (attempt.puzzle.name, attempt.tugs)
  @fewest_tugs[name] = min(tugs, @fewest_tugs.get(name) else tugs)
}

pub fn stars_for(tugs: Int, par: Int) -> Int {
  claim 1 <= result <= 3
  claim (result == 3) == (tugs <= par) and (result == 1) == (tugs - par > 2)

  if tugs <= par { 3 } else if tugs <= par + 2 { 2 } else { 1 }
}

expect [2, 3, 4, 5, 6].map(tugs => stars_for(tugs, 3)) == [3, 3, 2, 2, 1]
