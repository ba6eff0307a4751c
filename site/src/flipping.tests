// Flipping a bag, as the maker sees it.
import test_tabs { BrowserTab, css }
import ./playing {
  blue, copy_bag, drawn_at, edit_bag, gold, notch, open_game, own_bags, refusals, rename, score,
  sew_new_bag, standing, starting_notch, take_link, try_copy, tug, win, win_in_two, won_copy,
}
import ./tugs { Tug }

with test_tabs

test "a flipped bag keeps its par and its record, and its hints lead to the flipped win" {
  set_time_limit(120s)
  tab = won_copy()
  tab.click("Workshop")
  tip = tab.value("Tip")
  tab.click("Flip")
  expect drawn_at(tab, "Pot").x == 80.0 and drawn_at(tab, "Gold zipper, ring").x < -100.0
  expect starting_notch(tab, "Gold zipper") == "17" and starting_notch(tab, "Hem") == "0"
  expect own_bags(tab) == ["Midnight Snack Par 2 · best 2"] and tab.value("Tip") == tip
  expect refusals(tab).is_empty()
  tab.click("Try it")
  expect tab.texts(css(".scales p")) == ["Left 67 g", "Right 883 g"]
  for (zipper, to, hint) in [(gold, 8, "gold opening 9"), (blue, 9, "blue opening 9")] {
    tab.click("Hint")
    expect tab.has_text(css(".tip"), hint)
    tug(tab, zipper, to)
  }

  expect tab.is_visible("A perfect heist!")
  tab.reload()
  edit_bag(tab, "Midnight Snack")
  expect drawn_at(tab, "Pot").x == 80.0 and standing(tab) == "Par 2"
}

test "Undo and Redo work on a flip, and another change still makes a draft" {
  set_time_limit(120s)
  tab = won_copy()
  tab.click("Workshop")
  tab.click("Flip")
  tab.click("Undo")
  expect drawn_at(tab, "Pot").x == -80.0 and standing(tab) == "Par 2" and tab.is_disabled("Undo")
  tab.click("Try it")
  win_in_two(tab)
  tab.click("Workshop")
  tab.click("Redo")
  expect drawn_at(tab, "Pot").x == 80.0 and standing(tab) == "Par 2"
  tab.press_in("Pot", "delete")
  expect standing(tab) == "Draft"
}

test "a shorter win lowers a flipped bag's par, which goes with the next flip but not with Undo" {
  set_time_limit(120s)
  tab = won_copy(plan: [Tug(0, 16), Tug(0, 8), Tug(1, 1)])
  tab.click("Workshop")
  tab.click("Flip")
  expect standing(tab) == "Par 3"
  tab.click("Try it")
  win(tab, [Tug(0, 8), Tug(1, 9)])
  tab.click("Workshop")
  expect standing(tab) == "Par 2"
  for (key, x, par) in [("z", -80.0, 3), ("y", 80.0, 2), ("f", -80.0, 2)] {
    tab.press(key)
    expect drawn_at(tab, "Pot").x == x and standing(tab) == "Par {par}"
  }
}

test "a bag's links from before and after a flip are two bags, each won its own way" {
  set_time_limit(120s)
  maker = won_copy(name: "Ballast", plan: [Tug(1, 13), Tug(1, 5)])
  maker.click("Workshop")
  first = take_link(maker)
  (left, right) = (drawn_at(maker, "Hem, left end").x, drawn_at(maker, "Hem, right end").x)
  maker.click("Flip")
  second = take_link(maker)
  expect drawn_at(maker, "Hem, left end").x == -right
    and drawn_at(maker, "Hem, right end").x == -left
  expect starting_notch(maker, "Hem") == "14"
  friend = open_game(first, browser: "friend")
  friend.visit(second)
  expect own_bags(friend) == ["Ballast Par 2", "Ballast Par 2"]
  win(friend, [Tug(1, 1), Tug(1, 9)])
  friend.visit(first)
  win(friend, [Tug(1, 13), Tug(1, 5)])
  expect own_bags(friend) == ["Ballast Par 2 · best 2", "Ballast Par 2 · best 2"]
  maker.click("Flip")
  expect take_link(maker) == first
}

test "a flipped bag whose win needs an exact mirror is shared, and copied, with that win" {
  set_time_limit(120s)
  maker = won_copy(name: "The Braid", plan: [Tug(1, 9), Tug(3, 1), Tug(0, 11), Tug(1, 4)])
  maker.click("Workshop")
  maker.click("Flip")
  rename(maker, "Diarb")
  friend = open_game(take_link(maker), browser: "friend")
  expect score(friend) == ["0", "4", "0/6"]
  try_copy(friend, "Diarb")
  win(friend, [Tug(1, 9), Tug(3, 12), Tug(0, 11), Tug(1, 4)])
}

test "a flipped draft is still a draft, and the bag that it was copied from never changes" {
  tab = open_game()
  copy_bag(tab, "Switchback")
  as_copied = tab.stored(:local, "shelf")
  tab.click("Flip")
  expect drawn_at(tab, "Kettle").x == 30.0 and drawn_at(tab, "Pot").x == 185.0
  expect starting_notch(tab, "Hem") == "3" and refusals(tab).is_empty()
  expect standing(tab) == "Draft" and tab.is_disabled("Share")
  tab.click("Try it")
  expect tab.is_disabled("Hint")
  tab.click("Bags")
  tab.click(css(".bags:not(.own) [aria-label='Switchback']"))
  expect notch(tab, "The pink zipper") == 5 and tab.count("Flip") == 0
  edit_bag(tab, "Switchback")
  tab.click("Flip")
  expect starting_notch(tab, "Hem") == "5" and tab.stored(:local, "shelf") == as_copied
}

test "F flips an empty bag, and the help lists it, but it flips nothing in a field or in play" {
  tab = open_game()
  sew_new_bag(tab)
  tab.press("f")
  expect starting_notch(tab, "Hem") == "13"
  tab.type("Name", "")
  for key in ["f", "l", "u", "f", "f", "enter"] { tab.press_in("Name", key) }
  expect tab.value("Name") == "fluff" and starting_notch(tab, "Hem") == "13"
  tab.click("How to play")
  expect tab.has_text(css("dialog dl"), "Flip")
  tab.click("Close")
  try_copy(tab, "Seesaw")
  saved = tab.stored(:local, "shelf")
  tab.press("f")
  expect notch(tab, blue) == 5 and tab.stored(:local, "shelf") == saved
}

test "a flip whose tugs don't win makes a draft and says so, and Undo brings the par back" {
  tab = won_copy(name: "Half and Half", plan: [Tug(0, 9)])
  tab.click("Workshop")
  saved = tab.stored(:local, "shelf") else panic("nothing was saved")
  tab.store(:local, "shelf", saved.replace("[[0,9]]", "[[0,1]]"))
  tab.click("Flip")
  expect standing(tab) == "Draft" and starting_notch(tab, "Hem") == "18"
  expect refusals(tab)
    == ["Your win doesn't work flipped, so this is a draft. Win it again, or undo."]
  tab.click("Undo")
  expect standing(tab) == "Par 1" and refusals(tab).is_empty()
}

test "a win in one tab isn't kept for a bag that another has flipped, or undone there" {
  (player, maker) = (open_game(), open_game())
  copy_bag(player, "Half and Half")
  rename(player, "Mine")
  player.click("Try it")
  edit_bag(maker, "Mine")
  maker.click("Flip")
  tug(player, gold, 9)
  expect score(player)[2] == "4/4" and standing(maker) == "Draft"
  player.click("Workshop")
  player.click("Flip")
  player.click("Undo")
  expect starting_notch(maker, "Hem") == "18" and player.is_disabled("Undo")
}
