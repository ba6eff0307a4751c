// The steps and questions that the page tests share, in play and in the workshop.
import json
import test_tabs { BrowserTab, becomes_true, css, open_blank_tab, role }
import ./puzzle { Puzzle }
import ./shelf { Origin, OwnBag }
import ./tugs { Tug }
import ./vector { Vector }

pub const gold = "The gold zipper"
pub const blue = "The blue zipper"

// The game is muted, since a test with sound has to run in Chromium, which is much slower.
pub fn open_game(address: Str = "/", browser: Str = "tab") -> BrowserTab {
  tab = open_blank_tab(browser: browser)
  tab.store(:local, "muted", "true")
  tab.visit(address)
  tab.set_frame_rate(10)
  tab
}

// Opens the game with this bag on its shelf, and chooses it.
pub fn open_saved(puzzle: Puzzle, origin: Origin = :made) -> BrowserTab {
  tab = open_game()
  saved = json.encode(OwnBag { id: 0, puzzle, origin })
  tab.store(:local, "shelf", `{"bags":[` + saved + `],"next_id":1}`)
  choose_bag(tab, puzzle.name)
  tab
}

pub fn notch(tab: BrowserTab, zipper: Str) -> Int? {
  (try tab.attribute(zipper, "aria-valuenow")).to_int()
}

pub fn hold_at(tab: BrowserTab, zipper: Str, to: Int) {
  tab.press_in(zipper, "home")
  if to == 0 { return }

  // Which arrow leads away from the first notch depends on how the zipper lies.
  tab.press("right")
  if notch(tab, zipper) == 0 {
    for _ in 0..to { tab.press("left") }
  } else {
    for _ in 1..to { tab.press("right") }
  }
}

pub fn let_settle(tab: BrowserTab) {
  expect becomes_true(30s, () => tab.attribute(css(".bag"), "aria-busy") != "true")
}

pub fn tug(tab: BrowserTab, zipper: Str, to: Int) {
  hold_at(tab, zipper, to)
  tab.press("enter")
  let_settle(tab)
}

// Makes these tugs, which have to earn a star.
pub fn win(tab: BrowserTab, plan: [Tug]) {
  for it in plan { tug(tab, css("#zipper-{it.zipper}"), it.notch) }
  expect tab.count(css(".verdict .earned")) > 0
}

// Wins Midnight Snack, or a copy of it.
pub fn win_in_two(tab: BrowserTab) { win(tab, [Tug(0, 8), Tug(1, 1)]) }

// Reads the x and y from a transform such as "translate(1.0 2.0) rotate(3.0)".
pub fn drawn_at(tab: BrowserTab, target: Str) -> Vector {
  transform = tab.attribute(target, "transform") else panic("it has no transform")
  numbers = transform.cut(')').0.replace("translate(", "").split(' ').list()
  [x, y] = numbers.filter_map(it => it.to_float()) else panic("it isn't two numbers")
  Vector(x, y)
}

pub fn marshmallows_inside(tab: BrowserTab) -> Int { tab.count(css(".packed-marshmallow")) }

// The tugs, the par and the marshmallows eaten.
pub fn score(tab: BrowserTab) -> List<Text> { tab.texts(css("#tugs, #par, #eaten")) }

pub fn choose_bag(tab: BrowserTab, name: Str) {
  tab.click("Bags")
  tab.click(role(:button, name))
}

// Each made or received bag in the list, as in "Supper Par 3 · best 2".
pub fn own_bags(tab: BrowserTab) -> List<Text> {
  tab.click("Bags")
  listed = tab.texts(css(".own .choice"))
  tab.click("Close")
  listed
}

// Leaves a new copy in the workshop.
pub fn copy_bag(tab: BrowserTab, name: Str) {
  tab.click("Bags")
  tab.click("Copy {name}")
}

pub fn try_copy(tab: BrowserTab, name: Str) {
  copy_bag(tab, name)
  tab.click("Try it")
}

// Opens a new game, and leaves a copy in play with its win on show.
pub fn won_copy(name: Str = "Midnight Snack", plan: [Tug] = [Tug(0, 8), Tug(1, 1)]) -> BrowserTab {
  tab = open_game()
  try_copy(tab, name)
  win(tab, plan)
  tab
}

pub fn sew_new_bag(tab: BrowserTab) {
  tab.click("Bags")
  tab.click("Sew a new bag")
}

pub fn edit_bag(tab: BrowserTab, name: Str) {
  tab.click("Bags")
  tab.click("Edit {name}")
}

pub fn rename(tab: BrowserTab, name: Str) {
  tab.type("Name", name)
  tab.press("enter")
}

// What the workshop says of its bag, as in "Draft" or "Par 2".
pub fn standing(tab: BrowserTab) -> Text { tab.texts(css("#standing"))[0] }

pub fn refusals(tab: BrowserTab) -> List<Text> { tab.texts(css(".refusal")) }

// The part of the link that follows the site's name.
pub fn take_link(tab: BrowserTab) -> Text {
  tab.click("Share")
  link = tab.value("Link")
  tab.click("Close")
  "/#" + (link.cut_text("/#").1 else panic("the link has no fragment"))
}

// Chooses a zipper in the workshop, and reads its notch from its controls.
pub fn starting_notch(tab: BrowserTab, zipper: Str) -> Text {
  tab.focus(zipper)
  tab.texts(css("#notch"))[0]
}
