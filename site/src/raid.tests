// What becomes of a raid when its bag loses its par.
import test_tabs { BrowserTab, css }
import ./playing { blue, gold, open_game, score, try_copy, tug }
import ./puzzles { puzzles }

with test_tabs

// This leaves the bag as it was sewn, but a draft.
fn edit_and_edit_back(tab: BrowserTab) {
  tab.focus("Gold zipper")
  for button in ["Start a notch earlier", "Start a notch later"] { tab.click(button) }
}

fn win(tab: BrowserTab) {
  tug(tab, gold, 8)
  tug(tab, blue, 1)
}

fn won_copy() -> BrowserTab {
  tab = open_game()
  try_copy(tab, "Midnight Snack")
  win(tab)
  tab
}

fn expect_no_hint(tab: BrowserTab) {
  expect tab.has_text(css(".briefing h2"), "Draft")
  expect tab.texts(css(".tip")) == [puzzles[0].tip] and tab.count(css(".hint")) == 0
}

test "a bag that has become a draft doesn't show its earlier hint" {
  tab = won_copy()
  for button in ["Play again", "Hint"] { tab.click(button) }
  expect tab.count(css(".hint")) == 1
  tab.click("Workshop")
  edit_and_edit_back(tab)
  tab.click("Try it")
  expect_no_hint(tab)
}

test "a bag that has become a draft starts fresh, and can be won again" {
  set_time_limit(120s)
  tab = won_copy()
  tab.click("Workshop")
  edit_and_edit_back(tab)
  tab.click("Try it")
  expect score(tab) == ["0", "–", "0/5"] and tab.is_disabled("Undo")
  win(tab)
  expect score(tab) == ["2", "2", "5/5"]
}
