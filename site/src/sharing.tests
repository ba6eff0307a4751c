import test_tabs { BrowserTab, css, role }
import ./item { Kind }
import ./parcel { forged }
import ./playing {
  blue, choose_bag, gold, notch, open_game, own_bags, score, take_link, try_copy, tug,
}
import ./puzzles { puzzles }

with test_tabs

const supper = Puzzle { ..puzzles[0], name: "Supper", route: [(0, 16), (0, 8), (1, 1)] }

fn win_in_two(tab: BrowserTab) {
  tug(tab, gold, 8)
  tug(tab, blue, 1)
}

test "a bag that has been won has a link, which opens it in a browser with nothing saved" {
  set_time_limit(120s)
  maker = open_game()
  try_copy(maker, "Midnight Snack")
  expect maker.is_disabled("Share")
  tug(maker, gold, 16)
  win_in_two(maker)
  friend = open_game(take_link(maker), browser: "friend")
  expect friend.texts(css(".briefing h2")) == ["Received Midnight Snack"]
  expect score(friend) == ["0", "3", "0/5"] and take_link(friend) == take_link(maker)
  maker.click("Bags")
  maker.click("Share Midnight Snack")
  maker.click("Copy link")
  expect maker.copied() == maker.value("Link") and maker.is_visible("Copied.")
}

test "a received bag has hints, keeps the sender's par, and is only kept once" {
  set_time_limit(120s)
  link = "/#" + forged(supper)
  tab = open_game(link)
  for (zipper, to, hint) in [
    (gold, 8, "gold opening 9 notches"),
    (blue, 1, "blue opening 9 notches"),
  ] {
    tab.click("Hint")
    expect tab.has_text(css(".tip"), hint)
    tug(tab, zipper, to)
  }

  expect tab.count(css(".verdict .earned")) == 3 and not tab.is_visible("Next bag")
  expect own_bags(tab) == ["Supper Par 3 · best 2"]
  tab.visit(link)
  expect score(tab) == ["0", "3", "0/5"] and own_bags(tab) == ["Supper Par 3 · best 2"]
  expect own_bags(open_game(link)) == ["Supper Par 3 · best 2"]
}

test "a received bag with the name of one of the sixteen leaves that one's record alone" {
  set_time_limit(120s)
  tab = open_game()
  tug(tab, gold, 16)
  win_in_two(tab)
  tab.visit("/#" + forged(Puzzle { ..puzzles[0], tip: "Not the real one." }))
  win_in_two(tab)
  tab.click("Bags")
  expect tab.texts(css(".own small")) == ["Par 2 · best 2"]
  for is_deleted in [false, true] {
    if is_deleted {
      tab.click("Delete Midnight Snack")
      tab.click(css(".confirm .danger"))
      tab.reload()
      tab.click("Bags")
      expect tab.count(css(".own .choice")) == 0
    }

    expect tab.texts(css(".choice small"))[0] == "Par 2 · best 3"
    expect tab.is_visible("You have 2 of 48 stars.")
  }
}

test "a bad link is refused with a message, saves nothing, and leaves the raid going" {
  set_time_limit(120s)
  whole = forged(supper)
  crowd = List.filled_by(17, i => (Kind.marshmallow, 40 * (i % 9) - 160, 380 + 40 * (i / 9)))
  cases: List<(Text, Text)> = [
    (whole.first_bytes(whole.size - 10), "cut short"),
    (forged(Puzzle { ..puzzles[0], contents: supper.contents[1..] }), "par can't be confirmed"),
    (forged(Puzzle { ..supper, contents: crowd }), "at most sixteen items"),
    (forged(Puzzle { ..supper, contents: [(:marshmallow, 1_000_000, 0)] }), "inside the cloth"),
    (forged(Puzzle { ..supper, contents: [(:marshmallow, Int.max_value(), 0)] }), "That link"),
    ("bag-%E0%A4%A", "cut short"),
  ]

  (text, message) = cases[each(0..cases.size)]
  tab = open_game("/#" + text)
  expect tab.has_text(css(".toast"), message) and tab.stored_keys(:local) == ["muted"]
  tug(tab, gold, 8)
  tab.visit("/#" + text)
  expect notch(tab, gold) == 8 and own_bags(tab).is_empty()
  tug(tab, blue, 1)
  expect tab.is_visible("A perfect heist!")
}

test "a bag whose saved par has been tampered with isn't shared" {
  tab = open_game("/#" + forged(supper))
  saved = tab.stored(:local, "shelf") else panic("nothing was saved")
  tab.store(:local, "shelf", saved.replace("[0,8],", ""))
  tab.click("Share")
  expect tab.has_text(role(:alert), "can't be confirmed") and tab.count("Link") == 0
}
