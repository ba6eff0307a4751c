import test_tabs { BrowserTab, css, open_blank_tab, wait }
import ./playing {
  blue, copy_bag, drawn_at, gold, let_settle, marshmallows_inside, open_game, refusals, sew_new_bag,
  tug,
}
import ./vector { Vector }

with test_tabs

// Takes the needle from one spot to another by the arrow keys, and presses Enter there.
fn prick_at(tab: BrowserTab, x: Int, y: Int) {
  from = drawn_at(tab, css("#needle"))
  (right, down) = ((x - from.x.to_int_clamped()) / 10, (y - from.y.to_int_clamped()) / 10)
  for _ in 0..right.abs() {
    tab.press(if right > 0 { "right" } else { "left" })
  }

  for _ in 0..down.abs() {
    tab.press(if down > 0 { "down" } else { "up" })
  }

  tab.press("enter")
}

fn tap_at(tab: BrowserTab, picture: Str, x: F64, y: F64) {
  tab.finger_down(css(picture), x, y)
  tab.finger_up()
}

fn tab_to(tab: BrowserTab, target: Str) {
  for _ in 0..80 {
    if tab.is_focused(target) { return }
    tab.press("tab")
  }

  panic("Tab never gets there")
}

fn click_at(tab: BrowserTab, x: F64, y: F64) {
  tab.point_at(css(".table"), x, y)
  tab.pointer_down()
  tab.pointer_up()
}

test "on a phone, a bag is sewn, won and shared by touch alone, and the keys alone make the same" {
  set_time_limit(120s)
  phone = open_blank_tab(browser: "phone")
  phone.add_touch_screen()
  phone.store(:local, "muted", "true")
  phone.resize(390, 800)
  phone.visit("/")
  phone.set_frame_rate(10)
  for button in ["Bags", "Sew a new bag", "Add zipper"] { phone.tap(button) }
  for x in [-100.0, 100.0] { tap_at(phone, ".table", x, 300) }
  for button in ["Finish", "Add marshmallow"] { phone.tap(button) }
  tap_at(phone, ".table", 0, 250)
  phone.tap("Try it")
  phone.tap("Packing list")
  expect phone.texts(css("dialog li")) == ["Marshmallow 50 g · get them all"]
  phone.tap("Close")
  for y in [300.0, 540.0] {
    tap_at(phone, ".stage", 0, y)
    let_settle(phone)
  }

  wait(1s)
  expect phone.is_visible("That took 2 tugs, and par is 2.")
  expect not phone.bounding_box(css(".verdict")).overlaps(phone.bounding_box(css(".bag")))
  for button in ["Share", "Copy link"] { phone.tap(button) }
  link = phone.copied() else panic("nothing was copied")

  keys = open_game()
  keys.press("b")
  tab_to(keys, "Sew a new bag")
  keys.press("enter")
  tab_to(keys, "Add zipper")
  keys.press("enter")
  for x in [-100, 100] { prick_at(keys, x, 300) }
  for key in ["enter", "3"] { keys.press(key) }
  prick_at(keys, 0, 250)
  keys.press("t")
  tug(keys, gold, 3)
  tug(keys, blue, 7)
  tab_to(keys, "Share")
  keys.press("enter")
  expect keys.value("Link").cut('#').1 == link.cut('#').1
}

test "a fourth zipper and a seventeenth item are refused" {
  set_time_limit(120s)
  tab = open_game()
  copy_bag(tab, "Raccoon-Proof")
  tab.click("Add zipper")
  expect refusals(tab) == ["A bag has at most three zippers, besides its hem."]
  expect tab.count(css("#needle")) == 0 and tab.is_disabled("Undo")
  for x in [0, 50, 100] {
    tab.click("Add marshmallow")
    prick_at(tab, x, 480)
  }

  expect refusals(tab).is_empty() and tab.count(css(".packed-marshmallow")) == 12
  tab.click("Add apple")
  expect refusals(tab) == ["A bag holds at most sixteen items."]
}

test "something that's put in a bad place is refused, with the reason, and nothing changes" {
  set_time_limit(120s)
  tab = open_game()
  copy_bag(tab, "Raccoon-Proof")
  saved = tab.stored(:local, "shelf")
  tab.click("Add marshmallow")
  for (x, y, reason) in [
    (-20.0, 290.0, "An item and a seam can't touch, even where the seam is open."),
    (-30.0, 150.0, "An item can't lie on another item."),
    (-220.0, 540.0, "An item has to lie wholly inside the cloth."),
  ] {
    click_at(tab, x, y)
    expect refusals(tab) == [reason] and tab.count(css(".refused")) == 1
  }

  tab.click("Add seam")
  click_at(tab, 270, 300)
  expect refusals(tab) == ["A seam's points have to be inside the cloth."]
  for x in [-150.0, 30.0] { click_at(tab, x, 120) }
  tab.click("Try it")
  expect refusals(tab) == ["An item and a seam can't touch, even where the seam is open."]
  expect tab.stored(:local, "shelf") == saved and tab.is_disabled("Undo")
}

test "a stroke sews a straight seam, and a fifth point or another tool finishes one" {
  set_time_limit(120s)
  tab = open_game()
  sew_new_bag(tab)
  tab.click("Add zipper")
  tab.point_at(css(".table"), -150, 200)
  tab.pointer_down()
  tab.point_at(css(".table"), 150, 220)
  tab.pointer_up()
  expect tab.count(css(".pull")) == 2
  tab.click("Add zipper")
  for i in 0..5 { click_at(tab, F64(60 * i - 120), F64(300 + 40 * (i % 2))) }
  expect tab.count(css(".pull")) == 3
  for key in ["escape", "3"] {
    tab.click("Add zipper")
    for x in [-100.0, 100.0] { click_at(tab, x, 430) }
    tab.press(key)
    expect tab.count(css(".pull")) == (if key == "escape" { 3 } else { 4 })
  }
}

test "Undo takes away a seam's pins and puts the tool down, before it takes back any edit" {
  tab = open_game()
  sew_new_bag(tab)
  tab.click("Add marshmallow")
  prick_at(tab, 0, 300)
  tab.click("Add zipper")
  for (x, y) in [(-100, 400), (0, 420), (100, 400)] { prick_at(tab, x, y) }
  expect tab.count(css(".pin")) == 3
  tab.click("Undo")
  expect tab.count(css(".pin, #needle")) == 0 and tab.count(css(".pull")) == 1
  expect drawn_at(tab, "Marshmallow") == Vector(0, 300)
  tab.click("Undo")
  expect marshmallows_inside(tab) == 0 and tab.is_disabled("Undo")
}

test "picking the tool that's in hand puts it down, and sews a seam that's pinned out" {
  tab = open_game()
  sew_new_bag(tab)
  tab.click("Add zipper")
  for x in [-100, 100] { prick_at(tab, x, 400) }
  tab.click("Add zipper")
  expect tab.count(css(".pull")) == 2 and tab.count(css("#needle")) == 0
  tab.click("Add apple")
  expect tab.count(css("#needle")) == 1
  tab.click("Add apple")
  expect tab.count(css("#needle, .packed-apple")) == 0
}
