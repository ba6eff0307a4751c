import test_tabs { css, open_tab }

with test_tabs

test "the first bag is drawn with its contents, leaning toward the pot" {
  tab = open_tab("/")
  expect tab.count(css(".packed-marshmallow")) == 5 and tab.count(css(".packed-pot")) == 1
  expect tab.count(css(".pull")) == 2 and tab.count(css(".slider")) == 4
  expect tab.attribute(css(".bag"), "transform") == "rotate(-11.00)"
}
