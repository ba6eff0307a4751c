import test_tabs { BrowserTab, css, role }
import ./item { Kind }
import ./parcel { forged }
import ./playing {
  blue, gold, notch, open_game, open_saved, own_bags, score, take_link, try_copy, tug, win_in_two,
}
import ./puzzles { puzzles }
import ./samples { slow_cup, slow_spill }
import ./tugs { Tug }

with test_tabs

const supper = Puzzle { ..puzzles[0], name: "Supper", route: [Tug(0, 16), Tug(0, 8), Tug(1, 1)] }

test "a bag that has been won has a link, which opens it in a browser with nothing saved" {
  set_time_limit(120s)
  maker = open_game()
  try_copy(maker, "Midnight Snack")
  expect maker.is_disabled("Share")
  tug(maker, gold, 16)
  win_in_two(maker)
  friend = open_game(take_link(maker), browser: "friend")
  expect friend.texts(css(".briefing h2")) == ["Received Midnight Snack"]
  expect score(friend) == ["0", "3", "0/5"] and take_link(friend) == take_link(maker)
  maker.click("Bags")
  maker.click("Share Midnight Snack")
  maker.click("Copy link")
  expect maker.copied() == maker.value("Link") and maker.is_visible("Copied.")
}

test "a received bag has hints, keeps the sender's par, and is only kept once" {
  set_time_limit(120s)
  link = "/#" + forged(supper)
  tab = open_game(link)
  for (zipper, to, hint) in [
    (gold, 8, "gold opening 9 notches"),
    (blue, 1, "blue opening 9 notches"),
  ] {
    tab.click("Hint")
    expect tab.has_text(css(".tip"), hint)
    tug(tab, zipper, to)
  }

  expect tab.count(css(".verdict .earned")) == 3 and not tab.is_visible("Next bag")
  expect own_bags(tab) == ["Supper Par 3 · best 2"]
  tab.visit(link)
  expect score(tab) == ["0", "3", "0/5"] and own_bags(tab) == ["Supper Par 3 · best 2"]
  expect own_bags(open_game(link)) == ["Supper Par 3 · best 2"]
}

test "a received bag with the name of one of the sixteen leaves that one's record alone" {
  set_time_limit(120s)
  tab = open_game()
  tug(tab, gold, 16)
  win_in_two(tab)
  tab.visit("/#" + forged(Puzzle { ..puzzles[0], tip: "Not the real one." }))
  win_in_two(tab)
  tab.click("Bags")
  expect tab.texts(css(".own small")) == ["Par 2 · best 2"]
  for is_deleted in [false, true] {
    if is_deleted {
      tab.click("Delete Midnight Snack")
      tab.click(css(".confirm .danger"))
      tab.reload()
      tab.click("Bags")
      expect tab.count(css(".own .choice")) == 0
    }

    expect tab.texts(css(".choice small"))[0] == "Par 2 · best 3"
    expect tab.is_visible("You have 2 of 48 stars.")
  }
}

test "a bad link is refused with a message, saves nothing, and leaves the raid going" {
  set_time_limit(120s)
  whole = forged(supper)
  crowd = List.filled_by(17, i => (Kind.marshmallow, 40 * (i % 9) - 160, 380 + 40 * (i / 9)))
  cases: List<(Text, Text)> = [
    (whole.first_bytes(whole.size - 10), "cut short"),
    (forged(Puzzle { ..puzzles[0], contents: supper.contents[1..] }), "par can't be confirmed"),
    (forged(Puzzle { ..supper, contents: crowd }), "at most sixteen items"),
    (forged(Puzzle { ..supper, contents: [(:marshmallow, 1_000_000, 0)] }), "inside the cloth"),
    (forged(Puzzle { ..supper, contents: [(:marshmallow, Int.max_value(), 0)] }), "That link"),
    ("bag-%E0%A4%A", "cut short"),
  ]

  (text, message) = cases[each(0..cases.size)]
  tab = open_game("/#" + text)
  expect tab.has_text(css(".toast"), message) and tab.stored_keys(:local) == ["muted"]
  tug(tab, gold, 8)
  tab.visit("/#" + text)
  expect notch(tab, gold) == 8 and own_bags(tab).is_empty()
  tug(tab, blue, 1)
  expect tab.is_visible("A perfect heist!")
}

// The game wrote both of these before it had Flip.
test "a link and a saved bag from before Flip still open, and the link hasn't changed" {
  link = "/#bag-eyJuYW1lIjoiVGhlIEJyYWlkIiwidGlwIjoiVGhlIHBvdCBpcyBuZWFyIHRoZSBtaWRkbGUuIEEgc2hvcnQgcm9sbCB3b3VsZCBjYXJyeSBpdHMgd2VpZ2h0IHRvIHRoZSBvdGhlciBzaWRlLiIsInBhdHRlcm4iOlt7InppcHBlZCI6WzMsMixbWy0yMjUsMTkwXSxbLTEwMCwyMDBdLFs4MCwzNzBdLFsyMjgsMzQwXV1dfSx7InppcHBlZCI6WzMsMTMsW1stMjI4LDMzMF0sWy05MCwzODBdLFs4MCwyMTBdLFsyMjgsMjIwXV1dfSx7InppcHBlZCI6WzIsNixbWy02MCwzNjBdLFstMjAsNDQwXSxbNjAsNTIwXV1dfSx7ImhlbSI6WzMsOSwtOCw4XX1dLCJjb250ZW50cyI6W1sicG90IiwzMCwxNDBdLFsibWFyc2htYWxsb3ciLC05MCwxMjBdLFsibWFyc2htYWxsb3ciLC00MCwxMzBdLFsibWFyc2htYWxsb3ciLDkwLDIwMF0sWyJrZXR0bGUiLC04MCwyNzVdLFsibWFyc2htYWxsb3ciLC0xOTUsMjU1XSxbIm1hcnNobWFsbG93IiwxMTAsMzE1XSxbImN1cCIsMTcwLDI2NV0sWyJtYXJzaG1hbGxvdyIsNzAsMjc1XSxbImFwcGxlIiwtNjUsNDM1XV0sInJvdXRlIjpbWzEsOV0sWzMsMV0sWzAsMTFdLFsxLDRdXX0"
  shelf = `{"bags":[{"id":0,"puzzle":{"name":"The Braid","tip":"The pot is near the middle. A short roll would carry its weight to the other side.","pattern":[{"zipped":[3,2,[[-225,190],[-100,200],[80,370],[228,340]]]},{"zipped":[3,13,[[-228,330],[-90,380],[80,210],[228,220]]]},{"zipped":[2,6,[[-60,360],[-20,440],[60,520]]]},{"hem":[3,9,-8,8]}],"contents":[["pot",30,140],["marshmallow",-90,120],["marshmallow",-40,130],["marshmallow",90,200],["kettle",-80,275],["marshmallow",-195,255],["marshmallow",110,315],["cup",170,265],["marshmallow",70,275],["apple",-65,435]],"route":[[1,9],[3,1],[0,11],[1,4]]},"origin":"made"}],"next_id":1}`
  tab = open_game()
  tab.store(:local, "shelf", shelf)
  tab.visit(link)
  expect own_bags(tab) == ["The Braid Par 4 · best 4", "The Braid Par 4"]
  expect take_link(tab) == link
}

test "a bag whose saved par has been tampered with isn't shared" {
  tab = open_game("/#" + forged(supper))
  saved = tab.stored(:local, "shelf") else panic("nothing was saved")
  tab.store(:local, "shelf", saved.replace("[0,8],", ""))
  tab.click("Share")
  expect tab.has_text(role(:alert), "can't be confirmed") and tab.count("Link") == 0
}

test "a cup that's slow to fall out still wakes the camper, so there's no par and no link" {
  set_time_limit(120s)
  tab = open_saved(slow_cup(180))
  tug(tab, blue, 5)
  expect tab.texts(css(".verdict h2")) == ["Busted!"] and tab.is_disabled("Share")
  tab.visit("/#" + forged(Puzzle { ..slow_cup(180), route: [Tug(1, 5)] }))
  expect tab.has_text(css(".toast"), "par can't be confirmed")
  expect own_bags(tab) == ["My bag Draft"]
}

// These could be tried and won when a tumble was cut short, and so may be on someone's shelf.
test "a saved bag that spills as it's hung still opens, and only a made one opens in the workshop" {
  set_time_limit(120s)
  (puzzle, spilled) = each((slow_cup(170), "1 tin cup"), (slow_spill(), "1 marshmallow"))
  is_made = each(true, false)
  reason = "As the bag is hung, {spilled} would fall out."
  tab = open_saved(
    Puzzle { ..puzzle, route: [Tug(1, 5)] },
    if is_made { :made } else { :received(1) },
  )
  if not is_made {
    expect tab.texts(css(".briefing h2")) == ["Received My bag"] and tab.count("Try it") == 0
    expect tab.texts(css(".verdict h2, .verdict p")) == ["This bag spills", reason]
    tab.click("Mend a copy")
    tab.click("Try it")
  }

  expect tab.texts(css(".refusal")) == [reason]
  expect own_bags(tab)[0] == "My bag Par 1 · best 1"
}
