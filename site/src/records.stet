// The player's best results, and the stars that they earn.
import json { Json }

// Each bag is known by its name, so that the bags can be put in another order.
pub data Records { fewest_tugs: Map<Text, Int> = Map() }
Records is Json

pub fn Records.add_win(edit self, name: Str, tugs: Int) {
  claim @fewest_tugs.get(name) == min(tugs, (old @fewest_tugs).get(name) else tugs)

  // No record is ever lost or made worse.
  claim every other, best in old @fewest_tugs {
    @fewest_tugs.get(other) is some(now) and now <= best
  }

  @fewest_tugs[name] = min(tugs, @fewest_tugs.get(name) else tugs)
}

pub fn stars_for(tugs: Int, par: Int) -> Int {
  if tugs <= par { 3 } else if tugs <= par + 2 { 2 } else { 1 }
}

expect [2, 3, 4, 5, 6].map(tugs => stars_for(tugs, 3)) == [3, 3, 2, 2, 1]
