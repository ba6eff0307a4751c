import test_tabs { BrowserTab, css }
import ./playing {
  blue, choose_bag, copy_bag, edit_bag, gold, open_game, own_bags, refusals, rename, score,
  sew_new_bag, standing, tug, win_in_two, won_copy,
}

with test_tabs

test "a copy gets its par from the maker's win, which a shorter one lowers" {
  set_time_limit(120s)
  tab = open_game()
  copy_bag(tab, "Midnight Snack")
  tab.type("Name", "Supper")
  expect standing(tab) == "Draft" and tab.is_disabled("Share")
  tab.click("Try it")
  expect tab.texts(css(".briefing h2")) == ["Draft Supper"] and tab.is_disabled("Hint")
  for to in [16, 8] { tug(tab, gold, to) }
  tug(tab, blue, 1)
  expect score(tab) == ["3", "3", "5/5"]
  tab.click("Play again")
  win_in_two(tab)
  tab.click("Workshop")
  expect standing(tab) == "Par 2" and not tab.is_disabled("Share")

  // The name was typed while it was a draft, and taking that back doesn't take the par.
  tab.click("Undo")
  expect tab.value("Name") == "Midnight Snack" and standing(tab) == "Par 2"
  rename(tab, "Supper")
  tab.type("Tip", "Try harder, raccoon.")  // None of these letters is taken for a shortcut.
  tab.click("Try it")
  expect tab.texts(css(".tip")) == ["Try harder, raccoon."] and score(tab) == ["0", "2", "0/5"]
  tab.reload()
  expect own_bags(tab) == ["Supper Par 2 · best 2"]
  tab.click("Bags")
  expect tab.is_visible("You have 0 of 48 stars.") and tab.texts(css(".choice small"))[0] == "Par 2"
}

test "a name or a tip that breaks a rule is refused, with the reason" {
  tab = open_game()
  copy_bag(tab, "Seesaw")
  for name in [" ", "x".repeat(25)] {
    rename(tab, name)
    expect refusals(tab) == ["A name has 1 to 24 characters."] and tab.value("Name") == "Seesaw"
  }

  tab.type("Tip", "x".repeat(121))
  expect refusals(tab) == ["A tip has at most 120 characters."]
  tab.press("enter")
  expect tab.value("Tip").starts_with("A gap beside the pot") and tab.is_disabled("Undo")
  rename(tab, "x".repeat(24))
  expect refusals(tab).is_empty() and own_bags(tab) == ["{"x".repeat(24)} Draft"]
}

test "spaces at a name's ends are dropped, and adding only those is no edit" {
  tab = won_copy()
  tab.click("Workshop")
  rename(tab, "  Supper  ")
  expect tab.value("Name") == "Supper" and standing(tab) == "Par 2"
  tab.click("Undo")
  rename(tab, " Midnight Snack ")
  expect tab.value("Name") == "Midnight Snack"
  expect tab.is_disabled("Undo") and not tab.is_disabled("Redo")
}

test "an empty bag is kept as a draft, and can't be tried from the workshop or the list" {
  tab = open_game()
  sew_new_bag(tab)
  tab.click("Try it")
  expect refusals(tab) == ["The bag needs a marshmallow."]
  tab.reload()
  choose_bag(tab, "My bag")
  expect refusals(tab) == ["The bag needs a marshmallow."] and tab.value("Name") == "My bag"
}

test "the keys of play don't reach a raid that's behind the workshop" {
  tab = open_game()
  tug(tab, blue, 1)
  copy_bag(tab, "Seesaw")
  for key in ["r", "z", "z", "h"] { tab.press(key) }
  choose_bag(tab, "Midnight Snack")
  tab.click("Undo")
  expect score(tab) == ["1", "2", "1/5"]
}

test "Undo never reaches into another bag, or over another tab's edit" {
  (first, second) = (open_game(), open_game())
  copy_bag(first, "Seesaw")
  rename(first, "Mine")
  copy_bag(first, "Ballast")
  expect first.is_disabled("Undo")
  rename(first, "Shared")
  copy_bag(second, "Fishhook")
  expect not first.is_disabled("Undo")
  edit_bag(second, "Shared")
  rename(second, "Theirs")
  first.press_in("Try it", "z")
  expect first.is_disabled("Undo") and first.value("Name") == "Theirs"
  expect own_bags(first) == ["Mine Draft", "Theirs Draft", "Fishhook Draft"]
}

test "deleting the bag that's on the bench closes the workshop" {
  tab = open_game()
  copy_bag(tab, "Seesaw")
  tab.click("Bags")
  tab.click("Delete Seesaw")
  tab.click(css(".confirm .danger"))
  tab.click("Close")
  expect tab.texts(css(".briefing h2")) == ["Bag 1 Midnight Snack"]
}
