import test_tabs { css, open_tab, wait }
import ./playing { blue, choose_bag, gold, hold_at, notch, open_game, score, tug }

with test_tabs

test "Undo takes back one tug at a time, even while things are tumbling" {
  tab = open_game()
  tug(tab, blue, 1)
  hold_at(tab, gold, 8)
  tab.press("enter")
  wait(500ms)
  tab.click("Undo")
  wait(5s)
  expect score(tab) == ["1", "2", "1/5"] and notch(tab, gold) == 17
  tab.press("z")
  expect score(tab) == ["0", "2", "0/5"] and tab.is_disabled("Undo")
}

test "a restart drops what's held, and can be undone even if it's done twice" {
  tab = open_game()
  tug(tab, blue, 1)
  hold_at(tab, gold, 8)
  for key in ["r", "r", "enter"] { tab.press(key) }
  expect score(tab) == ["0", "2", "0/5"] and notch(tab, gold) == 17
  tab.click("Undo")
  expect score(tab) == ["1", "2", "1/5"]
}

test "a hint marks the place where the ring should go, and following it wins" {
  tab = open_game()
  choose_bag(tab, "Half and Half")
  expect tab.count(css(".hint")) == 0
  tab.click("Hint")
  expect tab.texts(css(".tip")) == ["Slide the gold opening 9 notches, to the white mark."]
  mark = tab.attribute(css(".hint circle"), "transform")
  tug(tab, gold, 9)
  expect tab.attribute(css(".pull"), "transform") == mark and tab.count(css(".hint")) == 0
  expect tab.is_visible("That took 1 tug, and par is 1.") and tab.is_disabled("Hint")
}

test "a hint goes when another bag is opened, and so does what could be undone" {
  tab = open_game()
  tug(tab, gold, 8)
  tab.click("Hint")
  expect tab.texts(css(".tip")) == ["Slide the blue opening 9 notches, to the white mark."]
  choose_bag(tab, "Half and Half")  // It has no blue zipper.
  expect tab.has_text(css(".tip"), "That opening would let anything out.")
  expect tab.count(css(".hint")) == 0 and tab.is_disabled("Undo")
}

test "a hint goes with an undo or a restart, and an earlier one doesn't come back" {
  tab = open_game()
  choose_bag(tab, "Ballast")
  tab.click("Hint")
  tug(tab, blue, 13)
  tab.click("Hint")
  expect tab.count(css(".hint")) == 1
  tab.click(each("Undo", "Restart"))
  expect tab.count(css(".hint")) == 0 and tab.has_text(css(".tip"), "A melon lands softly")
}

test "a new player is shown the first tug" {
  tab = open_game()
  expect tab.count(css(".hint")) == 1
  tug(tab, gold, 8)
  expect tab.count(css(".hint")) == 0
}

test "a hint that finds no way says to undo, and then finds one" {
  tab = open_game()
  choose_bag(tab, "Mind the Kettle")
  tug(tab, gold, 11)
  tab.press("h")
  expect tab.has_text(css(".tip"), "Undo, and ask again.") and tab.count(css(".hint")) == 0
  for key in ["z", "h"] { tab.press(key) }
  expect tab.texts(css(".tip")) == ["Slide the blue opening 12 notches, to the white mark."]
}

test "a raid can be played with the sound on, and muting lasts through a reload" {
  tab = open_tab("/")
  tab.set_frame_rate(10)
  choose_bag(tab, "Half and Half")
  tug(tab, gold, 9)
  expect tab.is_visible("A perfect heist!")
  tab.click("Mute")
  tab.reload()
  expect tab.is_visible("Unmute")
  tab.press("m")
  expect tab.is_visible("Mute")
}

// Undo is left out, since losing a tug is what it's for.
test "no command loses a raid for good, while its bag is still the one in play" {
  set_time_limit(120s)
  key = each(for_play.filter(it => it.id != :undo).map(it => it.keys))
  tab = open_game()
  tug(tab, blue, 1)
  tab.press(key)
  if tab.count(css(".choice")) > 0 { tab.click(css(".choice[aria-current=true]")) }
  tab.press("escape")
  if score(tab)[0] == "0" { tab.press("z") }
  expect score(tab) == ["1", "2", "1/5"]
  tab.press("z")
  expect score(tab) == ["0", "2", "0/5"]
}
