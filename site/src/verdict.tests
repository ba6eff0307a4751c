import json
import test_tabs { css, open_blank_tab }
import ./playing { blue, choose_bag, gold, hold_at, let_settle, notch, open_game, score, tug, win }

with test_tabs

test "a win at par earns three stars, and leads to the next bag" {
  tab = open_game()
  tug(tab, gold, 8)
  expect tab.count(css(".verdict")) == 0
  tug(tab, blue, 1)
  expect tab.texts(css(".verdict h2, .verdict p"))
    == ["A perfect heist!", "That took 2 tugs, and par is 2."]
  expect tab.count(css(".verdict .earned")) == 3
  tab.press("enter")
  expect tab.texts(css(".briefing h2")) == ["Bag 2 Mind the Kettle"]
  expect score(tab) == ["0", "3", "0/4"] and tab.is_disabled("Undo")
}

test "a slower win earns fewer stars, and a reload goes on to the next bag" {
  tab = open_game()
  for to in [0, 8] { tug(tab, gold, to) }
  tug(tab, blue, 1)
  expect tab.texts(css(".verdict h2, .verdict p"))
    == ["Delicious!", "That took 3 tugs, and par is 2."]
  expect tab.count(css(".verdict .earned")) == 2
  tab.reload()
  expect tab.texts(css(".briefing h2")) == ["Bag 2 Mind the Kettle"]
}

test "a long raid is counted to the end, and saved as just that many tugs" {
  set_time_limit(120s)
  tab = open_game()
  for i in 0..11 { tug(tab, blue, 9 - i % 2) }
  tab.click("Undo")
  tug(tab, gold, 8)
  expect score(tab)[0] == "11" and tab.stored(:local, "records") is none
  tug(tab, blue, 1)
  expect tab.texts(css(".verdict p")) == ["That took 12 tugs, and par is 2."]
  expect tab.stored(:local, "records") == `{"fewest_tugs":{"Midnight Snack":12}}`
  tab.reload()
  tab.click("Bags")
  expect tab.texts(css(".choice small"))[..2] == ["Par 2 · best 12", "Par 3"]
  expect tab.count(css(".choice .earned")) == 1
}

test "two tabs that play at the same time keep each other's records" {
  (first, second) = (open_game(), open_game())
  tug(first, gold, 8)
  choose_bag(second, "Half and Half")
  hold_at(first, blue, 1)
  hold_at(second, gold, 9)
  first.press("enter")
  second.press("enter")
  let_settle(first)
  let_settle(second)
  first.reload()
  first.click("Bags")
  expect first.texts(css(".choice small"))[..3] == ["Par 2 · best 2", "Par 3", "Par 1 · best 1"]
}

test "a dropped kettle wakes the camper, and stops play until it's taken back" {
  tab = open_game()
  records = `{"fewest_tugs":{"Midnight Snack":2}}`
  tab.store(:local, "records", records)
  tab.reload()
  tug(tab, gold, 11)
  tug(tab, blue, 2)
  expect tab.texts(css(".verdict p")) == ["The kettle fell out and woke the camper."]
  expect tab.count(css(".tent.awake")) == 1 and tab.count(css(".clang")) == 1
  tug(tab, gold, 3)
  expect notch(tab, gold) == 11 and tab.stored(:local, "records") == records
  tab.click("Take it back")
  expect tab.count(css(".verdict, .tent.awake, .clang")) == 0 and score(tab)[0] == "1"
}

test "records that can't be read leave a new game" {
  tab = open_blank_tab()
  tab.store(:local, "records", "marshmallow")
  tab.visit("/")
  expect score(tab) == ["0", "2", "0/5"]
}

test "the last bag leads back to one that was skipped, or else ends the game" {
  set_time_limit(120s)
  is_one_skipped = each(true, false)
  var saved = Map<Text, Int>()
  for i, puzzle in puzzles[..15] {
    if not (is_one_skipped and i == 3) { saved[puzzle.name] = puzzle.par() + 1 }
  }

  tab = open_game()
  tab.store(:local, "records", `{"fewest_tugs":` + json.encode(saved) + "}")
  choose_bag(tab, "Raccoon-Proof")
  win(tab, puzzles[15].route)
  expect score(tab) == ["5", "5", "9/9"]
  expect tab.is_visible("You've raided every bag, for 33 of 48 stars.") != is_one_skipped
  if is_one_skipped {
    tab.click("Next bag")
    expect tab.texts(css(".briefing h2")) == ["Bag 4 Ballast"]
  }
}
