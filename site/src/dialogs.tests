import test_tabs { css, role }
import ./playing { blue, choose_bag, gold, hold_at, let_settle, open_game, score, tug, win_in_two }
import ./puzzles { puzzles }

with test_tabs

test "the list of bags keeps the best result, and not the latest" {
  set_time_limit(120s)
  tab = open_game()
  win_in_two(tab)
  tab.click("Play again")
  for to in [0, 1, 0, 8] { tug(tab, gold, to) }
  tug(tab, blue, 1)
  expect tab.count(css(".verdict .earned")) == 1
  tab.click("Bags")
  expect tab.texts(css(".choice small"))[..3] == ["Par 2 · best 2", "Par 3", "Par 1"]
  expect tab.count(css(".choice .earned")) == 3
  expect tab.texts(css(".total")) == ["You have 3 of {3 * puzzles.size} stars."]
}

test "another bag can be chosen while things are tumbling" {
  tab = open_game()
  hold_at(tab, blue, 1)
  tab.press("enter")
  choose_bag(tab, "Half and Half")
  let_settle(tab)
  expect score(tab) == ["0", "1", "0/4"] and tab.count(role(:dialog)) == 0
  expect tab.texts(css(".scales p")) == ["Left 1,200 g", "Right 1,200 g"]
  expect tab.attribute(css(".bag"), "transform") == "rotate(0.00)"
}

test "dropping the melon swings the bag the other way" {
  tab = open_game()
  choose_bag(tab, "Ballast")
  expect tab.texts(css(".scales p")) == ["Left 700 g", "Right 1,400 g"]
  expect tab.attribute(css(".bag"), "transform") == "rotate(10.73)"
  tug(tab, blue, 13)
  expect tab.texts(css(".scales p")) == ["Left 900 g", "Right 0 g"]
  expect tab.attribute(css(".bag"), "transform") == "rotate(-11.15)"
  expect tab.count(css(".dropped")) == 1 and tab.count(css(".verdict, .clang")) == 0
}

test "the help opens and closes by the keys" {
  tab = open_game()
  tab.press("?")
  expect tab.is_visible(role(:dialog, "How to play"))
  tab.press("escape")
  expect tab.count(role(:dialog)) == 0
}

test "choosing the bag that's in play starts it over, and that can be undone" {
  tab = open_game()
  tug(tab, blue, 1)
  choose_bag(tab, "Midnight Snack")
  expect score(tab) == ["0", "2", "0/5"] and not tab.is_disabled("Undo")
  tab.click("Undo")
  expect score(tab) == ["1", "2", "1/5"]
}
