import test_tabs { css, open_blank_tab }
import ./playing { blue, gold, notch, open_game, score, tug }

with test_tabs

test "a win at par earns three stars, and leads to the next bag" {
  tab = open_game()
  tug(tab, gold, 8)
  expect tab.count(css(".verdict")) == 0
  tug(tab, blue, 1)
  expect tab.texts(css(".verdict h2, .verdict p"))
    == ["A perfect heist!", "That took 2 tugs, and par is 2."]
  expect tab.count(css(".verdict .earned")) == 3
  tab.press("enter")
  expect tab.texts(css(".briefing h2")) == ["Bag 2 Mind the Kettle"]
  expect score(tab) == ["0", "3", "0/4"] and tab.is_disabled("Undo")
}

test "a slower win earns fewer stars, and a reload goes on to the next bag" {
  tab = open_game()
  for to in [0, 8] { tug(tab, gold, to) }
  tug(tab, blue, 1)
  expect tab.texts(css(".verdict h2, .verdict p"))
    == ["Delicious!", "That took 3 tugs, and par is 2."]
  expect tab.count(css(".verdict .earned")) == 2
  tab.reload()
  expect tab.texts(css(".briefing h2")) == ["Bag 2 Mind the Kettle"]
}

test "a dropped kettle wakes the camper, and stops play until it's taken back" {
  tab = open_game()
  records = `{"fewest_tugs":{"Midnight Snack":2}}`
  tab.store(:local, "records", records)
  tab.reload()
  tug(tab, gold, 11)
  tug(tab, blue, 2)
  expect tab.texts(css(".verdict p")) == ["The kettle fell out and woke the camper."]
  expect tab.count(css(".tent.awake")) == 1 and tab.count(css(".clang")) == 1
  tug(tab, gold, 3)
  expect notch(tab, gold) == 11 and tab.stored(:local, "records") == records
  tab.click("Take it back")
  expect tab.count(css(".verdict, .tent.awake, .clang")) == 0 and score(tab)[0] == "1"
}

test "records that can't be read leave a new game" {
  tab = open_blank_tab()
  tab.store(:local, "records", "marshmallow")
  tab.visit("/")
  expect score(tab) == ["0", "2", "0/5"]
}
