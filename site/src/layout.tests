// The page fits its window, and every control can be reached. test/window_sizes.mjs tries many more
// windows, and a larger font.
import test_tabs { BoundingBox, BrowserTab, css, wait }
import ./playing {
  blue, choose_bag, copy_bag, gold, notch, open_game, rename, score, sew_new_bag, starting_notch,
  tug, won_copy,
}

with test_tabs

// Turns the wheel as far as it goes, and returns where the targets are then.
fn after_scrolling(tab: BrowserTab, way: F64, target: Str) -> List<BoundingBox> {
  tab.scroll_by(css("h1"), way * 5000.0, way * 5000.0)
  wait(1s)
  tab.bounding_boxes(target)
}

// A page scrolls by whole pixels, so half of one may be left over.
fn expect_within_reach(tab: BrowserTab, target: Str, width: Int, height: Int) {
  tab.resize(width, height)
  for box in after_scrolling(tab, -1.0, target) { expect box.x >= 0.0 and box.y >= 0.0 }
  for box in after_scrolling(tab, 1.0, target) {
    expect box.x + box.width <= F64(width) + 0.5 and box.y + box.height <= F64(height) + 0.5
  }
}

test "in a short window, the buttons of play and of the workshop can be scrolled to and clicked" {
  set_time_limit(120s)
  (width, height) = each((1366, 650), (667, 320))
  tab = open_game()
  tug(tab, gold, 8)
  expect_within_reach(tab, css(".controls button"), width, height)
  for button in ["Hint", "Restart", "Undo"] { tab.click(button) }
  expect score(tab)[0] == "1"

  maker = won_copy()
  maker.click("Workshop")
  rename(maker, "Supper")
  expect_within_reach(maker, css(".controls button"), width, height)
  for button in ["Undo", "Redo", "Flip", "Share", "Close", "Try it"] { maker.click(button) }
  expect maker.texts(css(".briefing h2")) == ["Your bag Supper"]
}

test "a window with room for everything doesn't scroll" {
  set_time_limit(120s)
  tab = won_copy()
  if each(false, true) { tab.click("Workshop") }
  for (width, height) in [(390, 800), (1280, 800), (360, 640), (667, 375)] {
    tab.resize(width, height)
    expect after_scrolling(tab, -1.0, css("main")) == after_scrolling(tab, 1.0, css("main"))
  }
}

test "dragging a ring by touch never scrolls the page" {
  tab = open_game()
  (width, height) = each((390, 800), (1280, 800), (667, 320))
  tab.resize(width, height)
  tab.finger_down(css(".stage"), 231, 512)
  page = tab.bounding_box(css("main"))
  tab.finger_move(css(".stage"), 2, 560)
  expect tab.bounding_box(css("main")) == page and notch(tab, blue) == 1
  tab.finger_move(css(".stage"), 2, 300)
  expect tab.bounding_box(css("main")) == page
}

test "the game fits the window, and no panel covers the scene" {
  tab = open_game()
  for (width, height) in [(360, 640), (844, 390), (820, 1180), (1024, 700), (1920, 1080)] {
    tab.resize(width, height)
    expect not tab.overflows_horizontally(css("html, .panel, .controls"))
    for box in tab.bounding_boxes(css(".panel, .controls, .menu")) {
      expect not box.overlaps(tab.bounding_box(css(".scene")))
      expect box.y + box.height <= F64(height) and box.x + box.width <= F64(width)
    }
  }
}

test "the workshop fits the window, and no panel covers the bag" {
  set_time_limit(120s)
  tab = open_game()
  copy_bag(tab, "Raccoon-Proof")
  tab.focus("Gold zipper, point 1")
  for (width, height) in [
    (390, 800), (360, 640), (844, 390), (820, 1180), (1024, 700), (1100, 600), (1280, 800),
  ] {
    tab.resize(width, height)
    expect not tab.overflows_horizontally(css("html, .panel, .controls"))
    for box in tab.bounding_boxes(css(".panel, button")) {
      expect not box.overlaps(tab.bounding_box(css(".scene")))
      expect box.y >= 0.0 and box.y + box.height <= F64(height) and box.x + box.width <= F64(width)
    }
  }
}

test "the card covers none of the bag, and all of it is on the screen" {
  set_time_limit(120s)
  tab = open_game()
  choose_bag(tab, "Half and Half")
  tug(tab, gold, each(9, 11))  // One wins, and the other drops a pot.
  wait(1s)
  for (width, height) in [
    (390, 800), (360, 640), (844, 390), (820, 1180), (1024, 700), (1280, 800),
  ] {
    tab.resize(width, height)
    card = tab.bounding_box(css(".verdict"))
    expect not card.overlaps(tab.bounding_box(css(".scene")))
    expect not card.overlaps(tab.bounding_box(css(".bag")))
    expect card.y >= 0.0 and card.y + card.height <= F64(height)
    expect not tab.overflows_horizontally(css("html, .verdict"))
  }
}

test "Flip can be tapped on a phone" {
  tab = open_game()
  tab.resize(390, 800)
  sew_new_bag(tab)
  tab.tap("Flip")
  expect starting_notch(tab, "Hem") == "13" and tab.bounding_box("Flip").width >= 44.0
  for box in tab.bounding_boxes(css(".panel, button")) {
    expect not box.overlaps(tab.bounding_box(css(".scene")))
    expect box.x >= 0.0 and box.x + box.width <= 390.0 and box.y + box.height <= 800.0
  }
}
