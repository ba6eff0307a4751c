import test_tabs { BrowserTab, css, wait }
import ./playing {
  blue, copy_bag, drawn_at, gold, hold_at, notch, open_game, own_bags, refusals, rename, score,
  standing, take_link, tug, won_copy,
}
import ./vector { Vector }

with test_tabs

fn swipe(tab: BrowserTab, from: (F64, F64), to: (F64, F64)) {
  tab.finger_down(css(".table"), from.0, from.1)
  tab.finger_move(css(".table"), to.0, to.1)
  tab.finger_up()
}

test "removing the pot makes a draft, which Undo takes back, and an old link still has the pot" {
  set_time_limit(120s)
  tab = won_copy()
  tab.click("Workshop")
  rename(tab, "Supper")
  link = take_link(tab)
  tab.focus("Pot")
  tab.click("Remove")
  expect standing(tab) == "Draft" and tab.is_disabled("Share") and own_bags(tab) == ["Supper Draft"]
  tab.click("Undo")
  expect tab.count(css(".packed-pot")) == 1 and own_bags(tab) == ["Supper Par 2 · best 2"]
  tab.press_in("Pot", "delete")
  tab.click("Try it")
  tug(tab, gold, 8)
  tug(tab, blue, 1)
  expect tab.count(css(".verdict")) == 0
  tab.click("Restart")
  tug(tab, blue, 5)
  tug(tab, gold, 10)
  expect score(tab) == ["2", "2", "5/5"] and take_link(tab) != link
  tab.visit(link)
  expect tab.count(css(".packed-pot")) == 1
  expect own_bags(tab) == ["Supper Par 2 · best 2", "Supper Par 2"]
}

test "a par that's lost by undoing an earlier edit comes back with Redo" {
  tab = open_game()
  copy_bag(tab, "Half and Half")
  tab.press_in("Hem, ring", "right")
  for key in ["enter", "t"] { tab.press(key) }
  tug(tab, gold, 9)
  tab.click("Workshop")
  expect standing(tab) == "Par 1" and tab.is_disabled("Redo")
  tab.click("Undo")
  expect standing(tab) == "Draft"
  tab.press("y")
  expect own_bags(tab) == ["Half and Half Par 1 · best 1"] and not tab.is_disabled("Share")
}

test "Half and Half can be tried or not, by where its hem starts" {
  set_time_limit(120s)
  tab = open_game()
  copy_bag(tab, "Half and Half")
  for (notches, spill) in [(5, "1 marshmallow and 1 kettle"), (4, "4 marshmallows")] {
    tab.focus("Hem")
    for _ in 0..notches { tab.click("Start a notch later") }
    tab.click("Try it")
    expect refusals(tab) == ["As the bag is hung, {spill} would fall out."]
  }

  tab.focus("Hem, ring")
  for _ in 9..16 { tab.press("right") }
  tab.press("enter")
  tab.click("Try it")
  expect notch(tab, gold) == 16
  tab.click("Workshop")
  for item in [5, 4, 2, 1] { tab.press_in(css("#item-{item}"), "delete") }
  tab.click("Try it")
  expect refusals(tab) == ["The bag needs a marshmallow."]
}

test "the keys carry an item over a seam, and it's one edit" {
  tab = open_game()
  copy_bag(tab, "Midnight Snack")
  tab.focus("Pot")
  for _ in 0..6 { tab.press("down") }
  expect tab.count(css(".misplaced")) == 1
  tab.press("enter")
  expect refusals(tab) == ["An item and a seam can't touch, even where the seam is open."]
  expect drawn_at(tab, "Pot") == Vector(-80, 235) and tab.is_disabled("Undo")
  for _ in 0..16 { tab.press("down") }
  for key in ["shift+left", "enter"] { tab.press(key) }
  expect drawn_at(tab, "Pot") == Vector(-81, 395) and refusals(tab).is_empty()
  for key in ["left", each("escape", "tab")] { tab.press(key) }
  expect drawn_at(tab, "Pot") == Vector(-81, 395)
  tab.press("z")
  expect drawn_at(tab, "Pot") == Vector(-80, 235) and tab.is_disabled("Undo")
}

test "a seam's opening and points are changed from its controls, which Enter leads to" {
  tab = open_game()
  copy_bag(tab, "Midnight Snack")
  tab.press_in("Gold zipper", "enter")
  for key in ["tab", "enter"] { tab.press(key) }
  expect drawn_at(tab, "Gold zipper, point 3") == Vector(0, 320)
  tab.press("enter")
  expect refusals(tab) == ["A seam goes through two to five points."]
  tab.focus("Gold zipper, point 3")
  tab.click("Remove this point")
  expect drawn_at(tab, "Gold zipper, point 3") == Vector(90, 320)

  // The zipper has twenty links, so a longer opening has to go back from notch 17 to 16.
  tab.click("An opening of 4 links")
  tab.click("Start a notch earlier")
  expect tab.texts(css("#notch")) == ["15"]
  tab.click("Try it")
  expect notch(tab, gold) == 15 and tab.attribute(gold, "aria-valuemax") == "16"
  tab.click("Workshop")
  tab.press_in("Hem", "delete")
  expect refusals(tab) == ["A bag always has one hem."]
  tab.focus("Gold zipper, point 1")
  tab.click("Remove")
  expect tab.count(css(".pull")) == 1
}

test "a finger moves an item, a point, a ring and the hem's end, and a tap changes nothing" {
  set_time_limit(120s)
  tab = won_copy()
  tab.click("Workshop")
  tab.resize(390, 800)
  swipe(tab, (-80, 235), (-76, 231))
  expect tab.texts(css("#details h3")) == ["Pot"] and standing(tab) == "Par 2"
  swipe(tab, (222, 200), (270, 200))
  expect refusals(tab) == ["A seam's points have to be inside the cloth."]
  swipe(tab, (-148, 517), (200, 500))
  expect refusals(tab) == ["A zipper has to be longer than its opening."]
    and standing(tab) == "Par 2"
  swipe(tab, (-70, 240), (-70, 160))
  swipe(tab, (222, 200), (222, 260))
  swipe(tab, (-148, 517), (-212, 481))
  swipe(tab, (130, 546), (0, 564))
  expect drawn_at(tab, "Pot") == Vector(-80, 155)
    and drawn_at(tab, "Gold zipper, point 4") == Vector(222, 260)
  expect tab.texts(css("#notch")) == ["8"] and standing(tab) == "Draft"
  for _ in 0..4 { tab.tap("Undo") }
  expect standing(tab) == "Par 2"
}

test "a raid that ends after its bag has been changed gives the new bag no par" {
  tab = open_game()
  copy_bag(tab, "Half and Half")
  tab.click("Try it")
  hold_at(tab, gold, 9)
  tab.press("enter")
  tab.click("Workshop")
  tab.press_in(css("#item-7"), "delete")
  wait(20s)
  expect standing(tab) == "Draft"
}

test "clicking about at random in the workshop breaks nothing" {
  set_time_limit(120s)
  tab = open_game()
  copy_bag(tab, "Ballast")
  tab.run_random_steps(60)
  expect tab.count(css(".scene")) == 1
}
