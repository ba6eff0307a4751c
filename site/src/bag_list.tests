import test_tabs { css }
import ./playing {
  blue, gold, hold_at, let_settle, open_game, own_bags, score, try_copy, tug, win_in_two,
}
import ./puzzles { puzzles }

with test_tabs

test "a copy has no par or hint until it's won, and its record is its own" {
  set_time_limit(120s)
  tab = open_game()
  try_copy(tab, "Midnight Snack")
  tab.press("h")
  expect score(tab) == ["0", "–", "0/5"]
    and tab.is_disabled("Hint")
    and tab.count(css(".hint")) == 0
  expect own_bags(tab) == ["Midnight Snack Draft"]
  win_in_two(tab)
  expect score(tab) == ["2", "2", "5/5"] and not tab.is_visible("Next bag")

  // The hint comes from a win that this raid hadn't yet seen, at the point that Undo goes back to.
  tab.click("Undo")
  tab.click("Hint")
  expect tab.texts(css(".tip")) == ["Slide the blue opening 9 notches, to the white mark."]
  tab.reload()
  tab.click("Bags")
  expect tab.texts(css(".choice small"))[0] == "Par 2" and tab.stored(:local, "records") is none
  expect tab.texts(css(".choice small"))[16..] == ["Par 2 · best 2"]
  expect tab.count(css(".own .earned")) == 3 and tab.is_visible("You have 0 of 48 stars.")
}

test "a draft that's won in thirteen tugs is still a draft, with no stars" {
  set_time_limit(120s)
  tab = open_game()
  try_copy(tab, "Midnight Snack")
  for i in 0..11 { tug(tab, blue, 9 - i % 2) }
  tug(tab, gold, 8)
  tug(tab, blue, 1)
  expect tab.texts(css(".verdict p")) == ["That took 13 tugs. A par takes a win in 12 or fewer."]
  expect tab.count(css(".verdict .stars")) == 0 and own_bags(tab) == ["Midnight Snack Draft"]
}

test "deleting a bag asks first, and takes only that bag" {
  tab = open_game()
  for name in ["Seesaw", "Ballast"] { try_copy(tab, name) }
  tab.click("Bags")
  tab.click("Delete Ballast")
  tab.click("Cancel")
  expect tab.texts(css(".own strong")) == ["Seesaw", "Ballast"]
  tab.click("Delete Ballast")
  tab.click(css(".confirm .danger"))
  tab.click("Close")
  expect tab.texts(css(".briefing h2")) == ["Bag 1 Midnight Snack"]
  tab.reload()
  expect own_bags(tab) == ["Seesaw Draft"]
}

test "two tabs that make and win bags at the same time keep each other's" {
  (first, second) = (open_game(), open_game())
  try_copy(first, "Midnight Snack")
  try_copy(second, "Half and Half")
  tug(first, gold, 8)
  hold_at(first, blue, 1)
  hold_at(second, gold, 9)
  for tab in [first, second] { tab.press("enter") }
  for tab in [first, second] { let_settle(tab) }
  first.reload()
  expect own_bags(first) == ["Midnight Snack Par 2 · best 2", "Half and Half Par 1 · best 1"]
}

test "a bag that's deleted in another tab isn't brought back by a win" {
  (first, second) = (open_game(), open_game())
  try_copy(first, "Half and Half")
  second.click("Bags")
  second.click("Delete Half and Half")
  second.click(css(".confirm .danger"))
  second.click("Copy Half and Half")
  tug(first, gold, 9)
  expect first.has_text(css(".verdict"), "the win isn't kept")
  expect own_bags(first) == ["Half and Half Draft"]
}

test "a shelf that can't be read leaves the sixteen and their records" {
  tab = open_game()
  tab.store(:local, "records", `{"fewest_tugs":{"Midnight Snack":2}}`)
  tab.store(:local, "shelf", "marshmallow")
  tab.reload()
  try_copy(tab, "Seesaw")
  expect own_bags(tab) == ["Seesaw Draft"] and tab.stored(:local, "shelf.unread") == "marshmallow"
  tab.click("Bags")
  expect tab.is_visible("You have 3 of 48 stars.")
}

test "the list of bags keeps the best result, and not the latest" {
  set_time_limit(120s)
  tab = open_game()
  win_in_two(tab)
  tab.click("Play again")
  for to in [0, 1, 0, 8] { tug(tab, gold, to) }
  tug(tab, blue, 1)
  expect tab.count(css(".verdict .earned")) == 1
  tab.click("Bags")
  expect tab.texts(css(".choice small"))[..3] == ["Par 2 · best 2", "Par 3", "Par 1"]
  expect tab.count(css(".choice .earned")) == 3
  expect tab.texts(css(".total")) == ["You have 3 of {3 * puzzles.size} stars."]
}
