import test_tabs { BrowserTab, css, wait }
import ./playing {
  blue, choose_bag, drawn_at, gold, hold_at, let_settle, marshmallows_inside, notch, open_game, tug,
  win,
}
import ./puzzles { puzzles }
import ./vector { Vector }

with test_tabs

test "the first bag is drawn with its contents, leaning toward the pot" {
  tab = open_game()
  expect marshmallows_inside(tab) == 5 and tab.count(css(".packed-pot")) == 1
  expect tab.count(css(".pull")) == 2 and tab.count(css(".slider")) == 4
  expect tab.attribute(css(".bag"), "transform") == "rotate(-10.99)"
}

// In the first bag, the blue ring hangs at (231, 512), and a marshmallow lies just above (2, 537).
fn drag_blue_ring(tab: BrowserTab) {
  tab.point_at(css(".stage"), 231, 512)
  tab.pointer_down()
  tab.point_at(css(".stage"), 2, 560)
}

test "a dragged opening follows the pointer, and nothing falls until it's let go" {
  tab = open_game()
  drag_blue_ring(tab)
  wait(2s)
  expect notch(tab, blue) == 1 and marshmallows_inside(tab) == 5
  tab.pointer_up()
  let_settle(tab)
  expect notch(tab, blue) == 1 and marshmallows_inside(tab) == 4
}

// The next two play the example in README.md.
test "two drags win the first bag" {
  tab = open_game()
  for (from, to) in [((253.0, 229.0), (33.0, 361.0)), ((231.0, 512.0), (2.0, 560.0))] {
    tab.point_at(css(".stage"), from.0, from.1)
    tab.pointer_down()
    tab.point_at(css(".stage"), to.0, to.1)
    tab.pointer_up()
    let_settle(tab)
  }

  expect notch(tab, gold) == 8 and notch(tab, blue) == 1
  expect tab.is_visible("A perfect heist!") and tab.is_visible("That took 2 tugs, and par is 2.")
}

test "nine presses of Left on each zipper win the first bag" {
  tab = open_game()
  tab.focus(gold)
  for zipper in [gold, blue] {
    if zipper == blue { tab.press("tab") }
    for _ in 0..9 { tab.press("left") }
    tab.press("enter")
    let_settle(tab)
  }

  expect tab.is_visible("That took 2 tugs, and par is 2.")
}

test "a click on the teeth brings the opening there, and a click elsewhere does nothing" {
  tab = open_game()
  for (x, y, expected) in [(50.0, 430.0, 10), (231.0, 512.0, 10), (2.0, 540.0, 1)] {
    tab.point_at(css(".stage"), x, y)
    tab.pointer_down()
    tab.pointer_up()
    expect notch(tab, blue) == expected and notch(tab, gold) == 17
  }
}

test "a click on the teeth moves that zipper, though another's ring hangs close by" {
  tab = open_game()
  choose_bag(tab, "Switchback")

  // This is on the gold zipper's sixteenth link, and 35 units from the blue ring.
  tab.point_at(css(".stage"), 205, 245)
  tab.pointer_down()
  tab.pointer_up()
  expect notch(tab, gold) == 14 and notch(tab, blue) == 1
}

test "Escape puts a dragged opening back" {
  tab = open_game()
  drag_blue_ring(tab)
  tab.press("escape")
  tab.pointer_up()
  expect notch(tab, blue) == 10
}

test "a second finger can't take over a drag, and an interrupted one is put back" {
  tab = open_game()
  tab.finger_down(css(".stage"), 231, 512)
  tab.finger_move(css(".stage"), 2, 560)
  tab.finger_down(css(".stage"), 30, 318, finger: 2)
  tab.finger_up(finger: 2)
  expect notch(tab, blue) == 1 and notch(tab, gold) == 17
  tab.cancel_touch()
  expect notch(tab, blue) == 10
}

test "the keys stop at a zipper's ends, and leaving it puts the opening back" {
  tab = open_game()
  hold_at(tab, gold, 0)
  tab.press("left")
  expect notch(tab, gold) == 0
  tab.press("tab")
  expect notch(tab, gold) == 17
}

test "no zipper moves while things are tumbling" {
  set_time_limit(120s)
  tab = open_game()
  hold_at(tab, gold, 9)
  tab.press("enter")
  tab.press("left")
  drag_blue_ring(tab)
  tab.pointer_up()
  let_settle(tab)
  expect notch(tab, gold) == 9 and notch(tab, blue) == 10
  tug(tab, blue, 1)
  expect marshmallows_inside(tab) == 0
}

test "the raccoon reaches up while things tumble, and eats what falls" {
  tab = open_game()
  expect tab.name_of(css(".raccoon")) == "The raccoon is waiting"
  hold_at(tab, blue, 1)
  tab.press("enter")
  expect tab.name_of(css(".raccoon")) == "The raccoon is eager"
  let_settle(tab)
  expect tab.count(css(".gulped")) == 1
  tug(tab, gold, 8)
  expect tab.count(css(".gulped")) == 5 and tab.count(css(".dropped")) == 0
  expect tab.name_of(css(".raccoon")) == "The raccoon is delighted"
}

fn ring_at(tab: BrowserTab, zipper: Int) -> Vector { drawn_at(tab, css("#ring-{zipper} .pull")) }

test "the right arrow moves an opening right, on a zipper that was sewn from right to left" {
  tab = open_game()
  choose_bag(tab, "Switchback")
  before = ring_at(tab, 1)
  tab.press_in(blue, "right")
  expect ring_at(tab, 1).x > before.x
}

fn ring_after(tab: BrowserTab, zipper: Int, key: Str) -> Vector {
  tab.press_in(css("#zipper-{zipper}"), key)
  ring_at(tab, zipper)
}

test "on every zipper, the arrows move the opening the way that they point" {
  set_time_limit(120s)
  tab = open_game()
  choose_bag(tab, puzzles[each(0..puzzles.size)].name)
  for zipper in 0..tab.count(css(".zipper")) {
    last = ring_after(tab, zipper, "end")
    first = ring_after(tab, zipper, "home")
    run = last - first
    for (forth, back, length) in [("right", "left", run.x), ("down", "up", run.y)] {
      // Just one of each pair leads away from the first notch, and the other comes back.
      leads_on = ring_after(tab, zipper, forth) != first
      expect (ring_after(tab, zipper, back) == first) == leads_on
      tab.press("home")

      // Either way will do for a pair that points almost square across the zipper.
      if length.abs() > run.length() / 10.0 { expect leads_on == (length > 0.0) }
    }
  }
}

test "the two sliders are drawn the same distance apart, wherever the opening is" {
  tab = open_game()
  choose_bag(tab, "Ballast")  // Its gold zipper is level, and starts at (-225, 340).
  for to in 0..=5 {
    hold_at(tab, gold, to)
    expect drawn_at(tab, css("#zipper-0 .cord + .slider")) == Vector(F64(-225 + 25 * to), 340)
    expect drawn_at(tab, css("#zipper-0 .slider + .slider")) == Vector(F64(-175 + 25 * to), 340)
  }
}

test "an item is drawn where it lies" {
  tab = open_game()
  choose_bag(tab, "Ballast")

  // The shelf is at y = 340, and a marshmallow's center is its radius and half a seam above that.
  last_in_row = drawn_at(tab, css(".packed-marshmallow:has(+ .packed-melon)"))
  expect last_in_row.y == 319.0

  // Three more lie between it and the right side, which is at x = 242.5.
  expect last_in_row.x.is_near(242.5 - 21.0 - 3.0 * 36.0, 0.5)
}

test "rings are drawn above every item and seam" {
  tab = open_game()
  choose_bag(tab, "The Braid")  // Its pink ring starts where the apple is.
  expect tab.count(css(".packed-apple ~ .handle .pull")) == 4 == tab.count(css(".pull"))
  expect tab.count(css(".handle ~ :not(.handle)")) == 0
}

test "clicking about at random breaks nothing" {
  set_time_limit(120s)
  tab = open_game()
  tab.run_random_steps(40)
  expect tab.count(css(".raccoon")) == (if tab.count(css(".table")) == 1 { 0 } else { 1 })
}

test "every bag can be won at par in the page" {
  set_time_limit(5m)
  puzzle = puzzles[each(0..puzzles.size)]
  tab = open_game()
  choose_bag(tab, puzzle.name)
  win(tab, puzzle.route)
  expect tab.is_visible("A perfect heist!") and marshmallows_inside(tab) == 0
}
