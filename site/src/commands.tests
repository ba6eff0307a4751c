import test_tabs { wait }
import ./playing { blue, gold, hold_at, notch, open_game, score, tug }

with test_tabs

test "Undo takes back one tug at a time, even while things are tumbling" {
  tab = open_game()
  tug(tab, blue, 1)
  hold_at(tab, gold, 8)
  tab.press("enter")
  wait(500ms)
  tab.click("Undo")
  wait(5s)
  expect score(tab) == ["1", "2", "1/5"] and notch(tab, gold) == 17
  tab.press("z")
  expect score(tab) == ["0", "2", "0/5"] and tab.is_disabled("Undo")
}

test "a restart drops what's held, and can be undone even if it's done twice" {
  tab = open_game()
  tug(tab, blue, 1)
  hold_at(tab, gold, 8)
  for key in ["r", "r", "enter"] { tab.press(key) }
  expect score(tab) == ["0", "2", "0/5"] and notch(tab, gold) == 17
  tab.click("Undo")
  expect score(tab) == ["1", "2", "1/5"]
}
