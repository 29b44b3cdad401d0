// What a player does, for the page tests.
import json
import test_tabs { BrowserTab, css, open_blank_tab, wait }
import ./carving { Carving }
import ./shelf { Shelf }

pub const cave = css("canvas")

// Every frame has to be drawn, so the tests run at a low rate.
pub fn open_game(browser: Str = "tab") -> BrowserTab {
  tab = open_blank_tab(browser: browser)
  tab.resize(1200, 800)
  tab.set_frame_rate(4)
  tab.visit("/")
  wait(500ms)
  tab
}

// Presses on the cave, and drags by some pixels without letting go.
pub fn pull(tab: BrowserTab, x: F64, y: F64) {
  tab.point_at(cave, 600.0, 300.0)
  tab.pointer_down()
  tab.point_at(cave, 600.0 + x, 300.0 + y)
}

// The color at a place in the cave, which is given in centimeters.
pub fn color_at(tab: BrowserTab, x: F64, y: F64) -> test_tabs.TestColor {
  wait(500ms)
  scale = tab.bounding_box(cave).width / 1440.0
  tab.color_at(cave, x * scale, y * scale)
}

// An aim is an angle and a power. Each of these two lights First Light, and Hint gives the second.
pub const first_light_winner = ("13", "59")
pub const first_light_hint = ("10", "56")

// This one lights High Lamp, from samples.tests.
pub const high_lamp_winner = ("13", "54")

// This one drops a seed on the floor, 168 cm below the sling's ring.
pub const dud = ("270", "20")

pub fn flick(tab: BrowserTab, aim: (Str, Str)) {
  tab.type("Angle", aim.0)
  tab.type("Power", aim.1)
  tab.click("Flick")
}

// A click on the cave skips the flight and the centuries.
pub fn shoot(tab: BrowserTab, aim: (Str, Str)) {
  flick(tab, aim)
  tab.click(cave)
}

// Grows three beams in First Light, none of which lights it.
pub fn shoot_three(tab: BrowserTab) {
  for angle in ["200", "250", "300"] { shoot(tab, (angle, "20")) }
}

// Takes a hint, flicks that seed and skips ahead.
pub fn follow_hint(tab: BrowserTab) {
  for key in ["h", "space", "space"] { tab.press(key) }
}

// Tabs on until the target has the focus.
pub fn reach(tab: BrowserTab, target: Str) {
  for _ in 0..40 {
    if tab.is_focused(target) { return }
    tab.press("tab")
  }

  panic("Tab doesn't reach {target}")
}

// Presses a button by the keyboard alone.
pub fn activate(tab: BrowserTab, button: Str) {
  reach(tab, button)
  tab.press("enter")
}

pub fn status(tab: BrowserTab) -> Text { tab.texts(css("footer [role=status]")).join("") }

// The alcoves that are lit, the seeds and the years.
pub fn tally(tab: BrowserTab) -> List<Text> { tab.texts(css(".tally dd:not(.par)")) }

// The angle and the power.
pub fn aim_shown(tab: BrowserTab) -> List<Text> { tab.texts(css(".aiming b")) }

pub fn cave_name(tab: BrowserTab) -> Text { tab.texts(css("header h2")).join("") }

pub fn go_to(tab: BrowserTab, name: Str) {
  tab.click("Caves")
  tab.click(css(".picker b", text: name))
}

// Each cave's par and best score.
pub fn scores(tab: BrowserTab) -> List<Text> {
  tab.click("Caves")
  texts = tab.texts(css(".picker small"))
  tab.click("Close")
  texts
}

pub fn shows_stars(tab: BrowserTab, count: Int) -> Bool {
  tab.click("Caves")
  is_shown = tab.is_visible("{count} of 24 stars")
  tab.click("Close")
  is_shown
}

// These are spelled out again here, so that the tests notice if the page's keys change.
pub const progress_key = "crystal-cave.progress"
pub const shelf_key = "crystal-cave.caves"

// Saves these caves in place of any others, as another tab would.
pub fn shelve(tab: BrowserTab, caves: [Carving], is_heard: Bool = true) {
  var shelf = Shelf()
  for i, carving in caves { shelf.put("{i}", carving) }
  tab.store(:local, shelf_key, json.encode(shelf)[..], is_heard: is_heard)
}

// The name, par and best score of each cave under "Your caves".
pub fn own_caves(tab: BrowserTab) -> List<Text> {
  tab.click("Caves")
  (names, marks) = (tab.texts(css(".own b")), tab.texts(css(".own small")))
  tab.click("Close")
  List.filled_by(names.size, i => "{names[i]}: {marks[i]}")
}

// `place` counts from 1, under "Your caves".
pub fn go_to_own(tab: BrowserTab, place: Int) {
  tab.click("Caves")
  tab.click(css(".own li:nth-child({place}) b"))
}

pub fn delete_cave(tab: BrowserTab, name: Str) {
  tab.click("Caves")
  tab.click("Delete {name}")
  tab.click("Delete")
  tab.click("Close")
}

pub fn par_shown(tab: BrowserTab) -> Text { tab.texts(css(".par")).join("") }

pub fn carve_copy(tab: BrowserTab) {
  tab.click("Caves")
  tab.click("Carve a copy")
}

pub fn carve(tab: BrowserTab, name: Str) {
  carve_copy(tab)
  tab.type("Name", name)
  tab.click("Save")
}

pub fn mirror_copy(tab: BrowserTab) {
  tab.click("Caves")
  tab.click("Mirror a copy")
}

// The part of a cave's link that follows its #.
pub fn share_cave(tab: BrowserTab, name: Str) -> Text {
  tab.click("Caves")
  tab.click("Share {name}")
  address = tab.value("Link")
  for _ in 0..2 { tab.press("escape") }
  address.cut('#').1 else panic("a link has a #")
}

pub fn edit_cave(tab: BrowserTab, name: Str) {
  tab.click("Caves")
  tab.click("Edit {name}")
}

// `piece` is its whole line in the list, such as "Lamp at 900, 400".
pub fn move_piece(tab: BrowserTab, piece: Str, x: Int, y: Int) {
  tab.type("Piece", piece)
  tab.type("X", "{x}")
  tab.type("Y", "{y}")
  tab.click("Place")
}

pub fn place_shown(tab: BrowserTab) -> Text { "{tab.value("X")}, {tab.value("Y")}" }

pub fn refusal(tab: BrowserTab) -> Text { tab.texts(css(".refused")).join("") }
