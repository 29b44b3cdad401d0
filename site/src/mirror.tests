// Mirror images, as the page plays and shows them.
import test_tabs { css, BrowserTab, wait }
import ./caves { levels }
import ./player {
  activate, aim_shown, carve_copy, cave_name, color_at, delete_cave, dud, edit_cave,
  first_light_hint, flick, follow_hint, go_to, go_to_own, high_lamp_winner, mirror_copy, move_piece,
  open_game, own_caves, par_shown, place_shown, progress_key, pull, scores, share_cave, shelf_key,
  shelve, shoot, shows_stars, status, tally,
}
import ./samples { carved, high_lamp }

with test_tabs

fn open_mirror_image(index: Int) -> BrowserTab {
  tab = open_game()
  shelve(tab, [carved("Image", levels[index].plan.mirrored(), levels[index].solution)])
  go_to_own(tab, 1)
  tab
}

test "a mirror image is drawn turned round, with its beams, at any size" {
  set_time_limit(120s)
  tab = open_mirror_image(0)
  expect color_at(tab, 540.0, 400.0).r > 240 and color_at(tab, 900.0, 400.0).r < 100
  shoot(tab, ("170", "56"))
  wait(2s)
  tab.resize(720, 900)
  expect color_at(tab, 540.0, 400.0).r > 240
  expect color_at(tab, 320.0, 462.0).r > 200 and color_at(tab, 1120.0, 462.0).r < 100
}

test "in a mirror image, a seed goes the way that the sling and its path are shown" {
  set_time_limit(120s)
  tab = open_mirror_image(0)
  expect aim_shown(tab) == ["30.0°", "40"]
  tab.press("left")
  expect aim_shown(tab) == ["32.0°", "40"]

  // The sling is at 1110, 560, and its seed is drawn back 55 cm to the right.
  expect color_at(tab, 1165.0, 560.0).b < 240 and color_at(tab, 135.0, 516.0).r < 200
  pull(tab, 240.0, 0.0)
  expect aim_shown(tab) == ["180.0°", "100"]
  expect color_at(tab, 1165.0, 560.0).b > 240
  tab.press("escape")
  tab.pointer_up()

  // The path ends in a glow, which is in the alcove.
  tab.click("Hint")
  expect aim_shown(tab) == ["170.0°", "56"] and color_at(tab, 135.0, 516.0).r > 200
  shoot(tab, ("165", "30"))
  tab.click("Hint")
  tab.type("Angle", "90")
  tab.click("Undo")
  expect aim_shown(tab) == ["165.0°", "30"]
}

test "a mirror image is drawn and edited as it's shown, and stays that way round" {
  set_time_limit(120s)
  tab = open_mirror_image(0)
  edit_cave(tab, "Image")
  expect color_at(tab, 555.0, 400.0).r > 240
  move_piece(tab, "Lamp at 540, 400", 540, 300)
  expect color_at(tab, 555.0, 300.0).r > 240
  tab.click("Save")
  expect color_at(tab, 540.0, 300.0).r > 240
  shoot(tab, ("167", "54"))
  expect tally(tab) == ["1 of 1", "1", "600"]
}

// Opens a link in another browser.
fn send(fragment: Str) -> BrowserTab {
  friend = open_game(browser: "friend")
  friend.visit("/#{fragment}")
  friend
}

fn hinted(tab: BrowserTab) -> List<Text> {
  tab.click("Hint")
  aim_shown(tab)
}

fn lists_piece(tab: BrowserTab, piece: Str) -> Bool { tab.texts(css("option")).has(piece) }

test "a mirror image takes its par and hints from the original, and a second mirror undoes it" {
  set_time_limit(240s)
  tab = open_game()
  shoot(tab, first_light_hint)
  mirror_copy(tab)
  for _ in 0..2 {
    expect cave_name(tab) == "Mirror of First Light" and tally(tab) == ["0 of 1", "0", "0"]
    expect par_shown(tab) == "1" and own_caves(tab) == ["Mirror of First Light: Par 1"]
    tab.reload()
  }

  edit_cave(tab, "Mirror of First Light")
  expect lists_piece(tab, "Lamp at 540, 400") and lists_piece(tab, "Sling at 1110, 560")
  expect lists_piece(tab, "Wall alcove 7 at 170, 470")
  tab.click("Cancel")
  expect hinted(tab) == ["170.0°", "56"]
  follow_hint(tab)
  expect tab.is_visible("On par") and scores(tab)[0] == "Par 1 · Best 1" and shows_stars(tab, 3)
  go_to(tab, "First Light")
  expect tally(tab) == ["1 of 1", "1", "600"]

  go_to_own(tab, 1)
  mirror_copy(tab)
  expect cave_name(tab) == "Mirror of Mirror of First Ligh" and hinted(tab) == ["10.0°", "56"]
  edit_cave(tab, "Mirror of Mirror of First Ligh")
  expect place_shown(tab) == "900, 400"
  tab.type("Name", "First Light")
  tab.click("Save")
  friend = open_game(browser: "friend")
  go_to(friend, "Bank Shot")
  friend.visit("/#{share_cave(tab, "First Light")}")
  expect cave_name(friend) == "First Light" and own_caves(friend) == []
}

test "a mirror image can be shared without being played" {
  set_time_limit(180s)
  tab = open_game()
  go_to(tab, "The Two Chapels")
  mirror_copy(tab)
  friend = send(share_cave(tab, "Mirror of The Two Chapels"))
  expect cave_name(friend) == "Mirror of The Two Chapels" and par_shown(friend) == "2"
  for (angle, power, lit) in [("236.0°", "96", "1 of 2"), ("180.0°", "44", "2 of 2")] {
    expect hinted(friend) == [angle, power]
    follow_hint(friend)
    expect tally(friend)[0] == lit
  }

  expect friend.is_visible("On par")
}

test "a mirror image's link and save hold its shots as they're played" {
  set_time_limit(120s)
  tab = open_game()
  mirror_copy(tab)
  shoot(tab, ("170", "56"))
  tab.click("Share")
  fragment = Text(tab.value("Link").cut('#').1 else panic("a link has a #"))
  expect fragment.size == 274
  expect fragment.starts_with("m.g98w3V_ZcFVNaXJyb3Ig") and fragment.ends_with("GKo.60fcb18d")
  for key in [progress_key, shelf_key] {
    expect tab.stored(:local, key)?.contains(`[{"notch":20,"power":56}]`) == true
  }

  friend = send(fragment)
  expect cave_name(friend) == "Mirror of First Light" and par_shown(friend) == "1"
  expect status(friend) == "Someone carved this cave for you. Light it with few seeds."
}

test "in a mirror image, Start over and Undo leave the sling as each seed was aimed" {
  set_time_limit(120s)
  tab = open_game()
  mirror_copy(tab)
  for angle in ["340", "290"] { shoot(tab, (angle, "20")) }
  tab.click("Start over")
  expect aim_shown(tab) == ["340.0°", "20"]
  tab.click("Undo")
  expect tally(tab) == ["0 of 1", "2", "1,200"]
  expect status(tab) == "The beam grew 1.4 m and met the sling. No chain joins it to the lamp yet."
  tab.click("Undo")
  expect tally(tab)[1] == "1" and status(tab).starts_with("The beam grew 1.5 m")
  expect aim_shown(tab) == ["290.0°", "20"]
}

// These two would be lost if only their layouts were turned round.
test "following Hint lights the mirror images of Thin Water and Lean Years in par" {
  set_time_limit(180s)
  (name, angles) = each<(Str, List<Text>)>(
    ("Thin Water", ["156.0°", "98.0°"]),
    ("Lean Years", ["40.0°", "160.0°", "208.0°"]),
  )
  tab = open_game()
  tab.resize(400, 700)
  go_to(tab, name)
  mirror_copy(tab)
  for angle in angles {
    expect hinted(tab)[0] == angle
    follow_hint(tab)
  }

  tab.reload()
  expect cave_name(tab) == "Mirror of {name}" and tab.is_visible("On par")
}

test "a mirror image keeps its par through the workshop, until its layout is changed" {
  set_time_limit(180s)
  tab = open_game()
  go_to(tab, "Hall of Giants")
  mirror_copy(tab)
  edit_cave(tab, "Mirror of Hall of Giants")
  expect lists_piece(tab, "Lamp at 710, 500") and lists_piece(tab, "Sling at 710, 300")
  for (patch, radius) in [("Patch 1 at 1190, 460", "150"), ("Patch 2 at 210, 460", "140")] {
    tab.type("Piece", patch)
    expect tab.value("Radius") == radius and tab.value("Richness") == "0"
  }

  tab.click("Save")
  expect own_caves(tab) == ["Mirror of Hall of Giants: Par 6"]
  edit_cave(tab, "Mirror of Hall of Giants")
  move_piece(tab, "Lamp at 710, 500", 710, 520)
  tab.click("Save")
  expect own_caves(tab) == ["Mirror of Hall of Giants: Draft"] and scores(tab)[7] == "Par 6"
}

test "a draft's mirror image is a draft, and a received cave's is your own" {
  set_time_limit(300s)
  tab = open_game()
  carve_copy(tab)
  tab.type("Name", "High Lamp")
  move_piece(tab, "Lamp at 900, 400", 900, 300)
  tab.click("Save")
  mirror_copy(tab)
  expect cave_name(tab) == "Mirror of High Lamp" and tab.is_disabled("Hint")
  tab.click("Caves")
  expect tab.is_disabled("Share Mirror of High Lamp")
  tab.click("Close")
  shoot(tab, ("170", "56"))
  expect status(tab).starts_with("The beam grew 6.1 m and may grow on after the next seed")
  expect tally(tab)[0] == "0 of 1"
  tab.click("Undo")
  shoot(tab, ("167", "54"))
  expect own_caves(tab) == ["High Lamp: Draft", "Mirror of High Lamp: Par 1 · Best 1"]
  go_to_own(tab, 1)
  expect tally(tab) == ["0 of 1", "0", "0"]

  shoot(tab, dud)
  shoot(tab, high_lamp_winner)
  friend = send(share_cave(tab, "High Lamp"))
  mirror_copy(friend)
  expect par_shown(friend) == "2" and hinted(friend) == ["270.0°", "20"]
  shoot(friend, ("167", "54"))
  expect own_caves(friend) == ["High Lamp: Par 2", "Mirror of High Lamp: Par 1 · Best 1"]
  friend.click("Caves")
  expect friend.is_visible("Edit Mirror of High Lamp") and not friend.is_visible("Edit High Lamp")
  friend.click("Close")
  delete_cave(friend, "High Lamp")
  expect own_caves(friend) == ["Mirror of High Lamp: Par 1 · Best 1"]
  expect tally(friend) == ["1 of 1", "1", "600"]
}

test "two tabs each add a mirror image, by the keyboard or in the smallest window" {
  set_time_limit(240s)
  (one, other) = (open_game(), open_game())
  for tab in [one, other] { go_to(tab, "Bank Shot") }
  for button in ["Caves", "Mirror a copy"] { activate(one, button) }
  expect cave_name(one) == "Mirror of Bank Shot" and one.is_focused("Caves")
  expect cave_name(other) == "Bank Shot" and own_caves(other) == ["Mirror of Bank Shot: Par 2"]
  other.resize(320, 256)
  other.click("Caves")
  expect not other.overflows_horizontally(css("html, dialog"))
  other.click("Mirror a copy")
  expect not other.overflows_horizontally(css("html"))
  for tab in [one, other] {
    expect own_caves(tab) == ["Mirror of Bank Shot: Par 2", "Mirror of Bank Shot: Par 2"]
  }

  shoot(one, ("72", "76"))
  shoot(one, ("162", "72"))
  expect one.is_visible("On par") and tally(other) == ["0 of 2", "0", "0"]
  expect own_caves(other) == ["Mirror of Bank Shot: Par 2 · Best 2", "Mirror of Bank Shot: Par 2"]
}

test "a winning seed in flight sets the par that's mirrored, and outlasts the mirror image" {
  set_time_limit(120s)
  tab = open_game()
  shelve(tab, [carved("High Lamp", high_lamp, [])])
  go_to_own(tab, 1)
  flick(tab, high_lamp_winner)
  mirror_copy(tab)
  expect own_caves(tab) == ["High Lamp: Par 1 · Best 1", "Mirror of High Lamp: Par 1"]
  delete_cave(tab, "Mirror of High Lamp")
  go_to_own(tab, 1)
  expect own_caves(tab) == ["High Lamp: Par 1 · Best 1"] and tally(tab) == ["1 of 1", "1", "600"]
}

test "How to play mentions the button" {
  tab = open_game()
  tab.click("How to play")
  expect tab.has_text(css("dialog"), "Mirror a copy")
}
