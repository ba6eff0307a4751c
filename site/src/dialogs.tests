import test_tabs { css, role }
import ./playing { open_game }

with test_tabs

test "the help opens and closes by the keys" {
  tab = open_game()
  tab.press("?")
  expect tab.is_visible(role(:dialog, "How to play"))
  tab.press("escape")
  expect tab.count(role(:dialog)) == 0
}

test "a window with no room for the packing list has a button that shows it" {
  tab = open_game()
  expect tab.is_visible(css(".packing")) and not tab.is_visible("Packing list")
  (width, height) = each((390, 800), (844, 390))
  tab.resize(width, height)
  tab.click("Packing list")
  expect tab.texts(css("dialog li"))
    == ["Marshmallow 50 g · get them all", "Pot 700 g · noisy, keep it in"]
}
