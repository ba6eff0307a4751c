import ./puzzles { puzzles }

const won = puzzles[0]
const without_pot = Puzzle { ..won, contents: won.contents[1..], route: [] }

fn play(edit raid: Raid, plan: [Tug]) {
  for tug in plan {
    raid.tug(tug)
    while not raid.attempt.bag.is_settled { raid.step() }
  }
}

test "a raid shows its bag's new name and par, but keeps the bag that it hung" {
  var raid = Raid(:shelf(0), won.as_draft())
  raid.follow(Puzzle { ..won, name: "Supper" })
  expect raid.puzzle() == Puzzle { ..won, name: "Supper" } and raid.can_go_on()
  raid.follow(each(some(without_pot), some(won.flipped()), none))
  expect raid.puzzle() == won.as_draft() and not raid.can_go_on()
}

test "a draft's raid can go on only if the bag has never had a par in it" {
  var raid = Raid(:shelf(0), won.as_draft())
  for (form, can_go_on) in [
    (without_pot, false),
    (won.as_draft(), true),
    (won, true),
    (won.as_draft(), false),
    (won, true),
  ] {
    raid.follow(form)
    expect raid.can_go_on() == can_go_on
  }
}

test "a win earns stars if its bag has a par, and on a draft it's too long or else wasn't kept" {
  (idle_tugs, on_draft) = each((10, Reward.not_kept), (11, Reward.too_long_for_par))
  var raid = Raid(:shelf(0), won.as_draft())
  play(edit raid, List.filled_by(idle_tugs, i => Tug(1, 9 - i % 2)) + won.route)
  expect outcome_of(raid.attempt.bag) == :feast and raid.reward() == on_draft
  raid.follow(won)
  expect raid.reward() == :stars
  raid.follow(none)
  expect raid.reward() == :not_kept
}

test "a hint goes by the latest route, and isn't shown while the bag is a draft" {
  var raid = Raid(:shelf(0), won.as_draft())
  raid.ask_for_hint()
  raid.follow(won)
  expect raid.hint() is none
  raid.ask_for_hint()
  expect raid.hint() == Advice.make(Tug(0, 8))
  raid.follow(won.as_draft())
  expect raid.hint() is none
}
