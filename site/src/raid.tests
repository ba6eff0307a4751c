// What becomes of a raid when a bag is chosen, or when its own bag changes.
import test_tabs { BrowserTab, css, role }
import ./playing {
  blue, choose_bag, edit_bag, hold_at, let_settle, open_game, rename, score, try_copy, tug,
  win_in_two, won_copy,
}
import ./puzzles { puzzles }

with test_tabs

// This leaves the bag as it was sewn, but a draft.
fn edit_and_edit_back(tab: BrowserTab) {
  tab.focus("Gold zipper")
  for button in ["Start a notch earlier", "Start a notch later"] { tab.click(button) }
}

fn expect_no_hint(tab: BrowserTab) {
  expect tab.has_text(css(".briefing h2"), "Draft")
  expect tab.texts(css(".tip")) == [puzzles[0].tip] and tab.count(css(".hint")) == 0
}

test "a bag that has become a draft doesn't show its earlier hint" {
  tab = won_copy()
  for button in ["Play again", "Hint"] { tab.click(button) }
  expect tab.count(css(".hint")) == 1
  tab.click("Workshop")
  edit_and_edit_back(tab)
  tab.click("Try it")
  expect_no_hint(tab)
}

test "a bag that has become a draft starts fresh, and can be won again" {
  set_time_limit(120s)
  tab = won_copy()
  tab.click("Workshop")
  edit_and_edit_back(tab)
  tab.click("Try it")
  expect score(tab) == ["0", "–", "0/5"] and tab.is_disabled("Undo")
  win_in_two(tab)
  expect score(tab) == ["2", "2", "5/5"]
}

// Each of these follows a win.
const ways_to_leave_a_raid: List<List<Text>> = [
  [],
  ["Undo"],
  ["Undo", "Hint"],
  ["Play again"],
  ["Play again", "Hint"],
  ["Play again", "Undo"],
]

type Loss = edited_back | undone | in_another_tab

test "however a raid was left and its par was lost, the draft has no hint and no earlier win" {
  set_time_limit(5m)
  tab = open_game()
  try_copy(tab, "Midnight Snack")
  tab.click("Workshop")
  rename(tab, "Supper")
  edit_and_edit_back(tab)
  tab.click("Try it")
  win_in_two(tab)
  for button in ways_to_leave_a_raid[each(0..ways_to_leave_a_raid.size)] { tab.click(button) }
  match each(Loss.all) {
    :edited_back => {
      tab.click("Workshop")
      edit_and_edit_back(tab)
    }
    :undone => for button in ["Workshop", "Undo", "Undo"] { tab.click(button) }
    :in_another_tab => {
      other = open_game()
      edit_bag(other, "Supper")
      edit_and_edit_back(other)
      expect_no_hint(tab)
      expect not tab.has_text(css("main"), "A par takes")
    }
  }

  choose_bag(tab, "Supper")
  expect_no_hint(tab)
  expect score(tab) == ["0", "–", "0/5"] and tab.is_disabled("Undo")
}

test "trying a bag again can be undone, if it has been a draft all along or has its par back" {
  set_time_limit(120s)
  tab = won_copy()
  tab.click("Workshop")
  edit_and_edit_back(tab)
  if each(false, true) {
    for button in ["Undo", "Undo", "Try it", "Undo"] { tab.click(button) }
    expect score(tab) == ["2", "2", "5/5"]
  } else {
    tab.click("Try it")
    tug(tab, blue, 1)
    for button in ["Workshop", "Try it", "Undo"] { tab.click(button) }
    expect score(tab) == ["1", "–", "1/5"]
  }
}

test "another bag can be chosen while things are tumbling" {
  tab = open_game()
  hold_at(tab, blue, 1)
  tab.press("enter")
  choose_bag(tab, "Half and Half")
  let_settle(tab)
  expect score(tab) == ["0", "1", "0/4"] and tab.count(role(:dialog)) == 0
  expect tab.texts(css(".scales p")) == ["Left 1,200 g", "Right 1,200 g"]
  expect tab.attribute(css(".bag"), "transform") == "rotate(0.00)"
}

test "choosing the bag that's in play starts it over, and that can be undone" {
  tab = open_game()
  tug(tab, blue, 1)
  choose_bag(tab, "Midnight Snack")
  expect score(tab) == ["0", "2", "0/5"] and not tab.is_disabled("Undo")
  tab.click("Undo")
  expect score(tab) == ["1", "2", "1/5"]
}

test "deleting the bag that's in play starts the first of the sixteen that hasn't been won" {
  tab = open_game()
  win_in_two(tab)
  try_copy(tab, "Seesaw")
  tug(tab, blue, 1)
  for button in ["Bags", "Delete Seesaw", css(".confirm .danger"), "Close"] { tab.click(button) }
  expect tab.texts(css(".briefing h2")) == ["Bag 2 Mind the Kettle"]
  expect score(tab)[0] == "0" and tab.is_disabled("Undo")
}

test "a win that's on show isn't kept, once another tab has made its bag a draft" {
  tab = won_copy()
  other = open_game()
  edit_bag(other, "Midnight Snack")
  edit_and_edit_back(other)
  expect tab.texts(css(".briefing h2")) == ["Draft Midnight Snack"]
  expect score(tab) == ["2", "–", "5/5"]
  expect tab.texts(css(".verdict h2, .verdict p"))
    == ["Delicious!", "This bag has since been changed or deleted, so the win isn't kept."]
}

test "a bag whose par comes back by Undo has hints again, even one that was asked for before" {
  tab = won_copy()
  was_asked_before = each(false, true)
  if was_asked_before {
    for button in ["Play again", "Hint"] { tab.click(button) }
  }

  tab.click("Workshop")
  edit_and_edit_back(tab)
  for button in ["Undo", "Undo", "Try it"] { tab.click(button) }
  if not was_asked_before { tab.click("Hint") }
  expect tab.texts(css(".briefing h2")) == ["Your bag Midnight Snack"] and score(tab)[1] == "2"
  expect tab.texts(css(".tip")) == ["Slide the gold opening 9 notches, to the white mark."]
}

test "a bag that's sewn differently in another tab goes on as it was at the last hint or restart" {
  set_time_limit(120s)
  tab = won_copy()
  (button, par) = each(("Undo", "–"), ("Hint", "2"), ("Restart", "2"))
  tab.click("Undo")
  tab.click(button)
  other = open_game()
  edit_bag(other, "Midnight Snack")
  other.press_in("Pot", "delete")
  expect score(tab)[1] == par and tab.count(css(".packed-pot")) == 1
  expect tab.count(css(".hint")) == (if button == "Hint" { 1 } else { 0 })
}

test "a draft starts fresh if it has had a par during its raid, even only in another tab" {
  (tab, other) = (open_game(), open_game())
  try_copy(tab, "Midnight Snack")
  other.click("Bags")
  other.click(css(".own .choice"))
  tug(tab, blue, 1)
  win_in_two(other)
  other.click("Workshop")
  edit_and_edit_back(other)
  for button in ["Workshop", "Try it"] { tab.click(button) }
  expect score(tab) == ["0", "–", "0/5"] and tab.is_disabled("Undo")
}

test "the win that gives a draft its par is never said not to be kept, even for a frame" {
  tab = open_game()
  try_copy(tab, "Midnight Snack")
  always(() => not tab.has_text(css("main"), "isn't kept"), () => win_in_two(tab))
}
