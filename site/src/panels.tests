import test_tabs { css }
import ./playing { blue, choose_bag, gold, hold_at, open_game, score, tug }

with test_tabs

test "the score and the scales follow the play" {
  tab = open_game()
  expect score(tab) == ["0", "2", "0/5"]

  // One marshmallow is on the right, and so are 17 g of the one that lies across the middle.
  expect tab.texts(css(".scales p")) == ["Left 883 g", "Right 67 g"]
  tug(tab, blue, 1)
  expect score(tab) == ["1", "2", "1/5"]
  expect tab.texts(css(".scales .heavier")) == ["Left 833 g"]
  expect tab.attribute(css(".beam"), "transform") == tab.attribute(css(".bag"), "transform")
}

test "an opening that's let go where it began costs no tug" {
  tab = open_game()
  tug(tab, blue, 10)
  expect score(tab) == ["0", "2", "0/5"] and tab.is_disabled("Undo")
}

test "the packing list says what's too wide for the opening that's held" {
  tab = open_game()
  expect tab.texts(css(".packing li"))
    == ["Marshmallow 50 g · get them all", "Pot 700 g · noisy, keep it in"]
  hold_at(tab, gold, 3)
  expect tab.texts(css(".packing li"))
    == ["Marshmallow 50 g · get them all", "Pot 700 g · too wide for this"]
}

test "dropping the melon swings the bag the other way" {
  tab = open_game()
  choose_bag(tab, "Ballast")
  expect tab.texts(css(".scales p")) == ["Left 700 g", "Right 1,400 g"]
  expect tab.attribute(css(".bag"), "transform") == "rotate(10.73)"
  tug(tab, blue, 13)
  expect tab.texts(css(".scales p")) == ["Left 900 g", "Right 0 g"]
  expect tab.attribute(css(".bag"), "transform") == "rotate(-11.15)"
  expect tab.count(css(".dropped")) == 1 and tab.count(css(".verdict, .clang")) == 0
}
