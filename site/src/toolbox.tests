import test_tabs { BrowserTab, becomes_true }
import ./caves { levels }
import ./player {
  aim_shown, carve_copy, cave_name, color_at, delete_cave, dud, edit_cave, first_light_hint, flick,
  go_to, go_to_own, high_lamp_winner, move_piece, open_game, own_caves, par_shown, place_shown,
  refusal, scores, shelve, shoot, shows_stars, status, tally,
}
import ./samples { carved, high_lamp, two_shots }

with test_tabs

const warning =
  "Saving a changed layout makes this cave a draft again, with no par, beams or best score."

test "a copy is a draft until it's won, a new name keeps that win, and a new layout doesn't" {
  set_time_limit(180s)
  tab = open_game()
  carve_copy(tab)
  tab.type("Name", "High Lamp")
  expect color_at(tab, 900.0, 300.0).r < 200
  move_piece(tab, "Lamp at 900, 400", 900, 300)
  expect color_at(tab, 900.0, 300.0).r > 240 and not tab.is_visible(warning)
  tab.click("Save")
  expect cave_name(tab) == "High Lamp" and par_shown(tab) == "–" and tab.is_disabled("Hint")
  shoot(tab, first_light_hint)
  expect status(tab).starts_with("The beam grew 6.1 m and may grow on after the next seed")
  expect tally(tab)[0] == "0 of 1"
  tab.click("Undo")
  shoot(tab, dud)
  shoot(tab, high_lamp_winner)
  expect tab.is_visible("On par") and own_caves(tab) == ["High Lamp: Par 2 · Best 2"]
  tab.reload()
  expect tab.is_visible("On par") and own_caves(tab) == ["High Lamp: Par 2 · Best 2"]
  expect shows_stars(tab, 0)

  tab.click("Start over")
  flick(tab, high_lamp_winner)
  expect becomes_true(5s, () => tally(tab)[0] == "1 of 1") and status(tab) == "Centuries pass…"
  tab.click("Undo")
  tab.click("Hint")
  expect aim_shown(tab) == ["13.0°", "54"] and own_caves(tab) == ["High Lamp: Par 1 · Best 1"]
  shoot(tab, dud)
  edit_cave(tab, "High Lamp")
  tab.type("Name", "Attic")
  expect not tab.is_visible(warning)
  tab.click("Save")
  expect tally(tab)[1] == "1" and own_caves(tab) == ["Attic: Par 1 · Best 1"]
  edit_cave(tab, "Attic")
  move_piece(tab, "Lamp at 900, 300", 900, 400)
  expect tab.is_visible(warning)
  tab.click("Save")
  expect tally(tab)[1] == "0" and own_caves(tab) == ["Attic: Draft"] and tab.is_disabled("Undo")
  expect color_at(tab, 900.0, 400.0).r > 240
}

test "an unsound edit is refused with its reason, and leaves nothing to undo" {
  set_time_limit(120s)
  tab = open_game()
  carve_copy(tab)
  move_piece(tab, "Lamp at 900, 400", 100, 100)
  expect refusal(tab) == "The lamp must be inside the wall, without touching it."
  move_piece(tab, "Lamp at 900, 400", 394, 560)
  expect refusal(tab) == "The lamp and the sling's ring can't touch or overlap."
  expect place_shown(tab) == "900, 400" and tab.is_disabled("Undo")
  move_piece(tab, "Lamp at 900, 400", 395, 560)
  expect refusal(tab) == "" and place_shown(tab) == "395, 560"
  move_piece(tab, "Wall corner 5 at 640, 200", 640, 850)
  expect refusal(tab) == "The wall can't cross or touch itself."
  move_piece(tab, "Wall alcove 9 at 1270, 470", 1400, 470)
  expect refusal(tab) == "Every outline, niches included, must lie within 1,440 by 900."
  tab.click("Turn into a corner")
  expect refusal(tab) == "The wall must have 1 to 6 alcoves."
  tab.click("Undo")
  expect place_shown(tab) == "900, 400" and tab.is_disabled("Undo")
  tab.click("Cancel")
  go_to(tab, "The Queen's Eye")
  carve_copy(tab)
  move_piece(tab, "Lamp at 1120, 450", 740, 450)
  expect refusal(tab) == "The lamp and a boulder can't touch or overlap."
}

test "an unchanged copy of each of the eight can be saved, and is won by the same shots" {
  set_time_limit(120s)
  level = levels[each(0..levels.size)]
  tab = open_game()
  tab.resize(400, 700)
  go_to(tab, level.name)
  carve_copy(tab)
  tab.click("Save")
  for aim in level.solution { shoot(tab, ("{aim.degrees()}", "{aim.power}")) }
  expect own_caves(tab) == ["{level.name}: Par {level.par()} · Best {level.par()}"]
}

test "the water's richness and its patches feed the beams" {
  set_time_limit(120s)
  tab = open_game()
  carve_copy(tab)

  // Save applies what has only been typed.
  tab.type("Water's richness", "0")
  tab.click("Save")
  shoot(tab, first_light_hint)
  expect status(tab).starts_with("The beam grew 0.1 m and starved for want of mineral.")
  edit_cave(tab, "First Light")
  tab.click("Add patch")
  for (field, text) in [("X", "1100"), ("Y", "440"), ("Radius", "400"), ("Richness", "170")] {
    tab.type(field, text)
  }

  tab.click("Save")
  expect tally(tab) == ["0 of 1", "0", "0"]
  shoot(tab, first_light_hint)
  expect tab.is_visible("On par") and par_shown(tab) == "1"
}

test "a copy that's named for one of the eight takes nothing from it" {
  set_time_limit(120s)
  tab = open_game()
  shoot(tab, first_light_hint)
  carve_copy(tab)
  tab.type("Piece", "Wall corner 7 at 960, 140")
  tab.click("Turn into an alcove")
  tab.click("Save")
  shoot(tab, first_light_hint)
  expect tally(tab)[0] == "1 of 2" and own_caves(tab) == ["First Light: Draft"]
  expect scores(tab)[0] == "Par 1 · Best 1" and shows_stars(tab, 3)
  delete_cave(tab, "First Light")
  expect tally(tab) == ["1 of 1", "1", "600"] and scores(tab)[0] == "Par 1 · Best 1"
}

test "Save waits while a name or a number is no good, and Cancel asks only if there are edits" {
  set_time_limit(120s)
  tab = open_game()
  shoot(tab, dud)
  carve_copy(tab)
  for (field, text, sentence) in [
    ("X", "9.5", "Places, radii and richness must be whole numbers."),
    ("Water's richness", "-1", "Richness must be from 0 to 250."),
    ("Name", " ", "A name must have 1 to 30 characters."),
    ("Name", "0123456789012345678901234567890", "A name must have 1 to 30 characters."),
  ] {
    tab.type(field, text)
    tab.click("Save")
    expect refusal(tab) == sentence
  }

  tab.click("Cancel")
  tab.click("Keep carving")
  tab.click("Undo")
  expect tab.value("Name") == " "
  is_undone = each(true, false)
  if is_undone { tab.click("Undo") }
  tab.click("Cancel")
  if not is_undone { tab.click("Discard") }
  expect tally(tab)[1] == "1" and own_caves(tab) == []
}

test "two tabs list each other's caves, and follow a seed, a new layout and a deletion" {
  set_time_limit(180s)
  (first, second) = (open_game(), open_game())
  for tab in [first, second] { carve_copy(tab) }
  for (tab, name) in [(first, "One"), (second, "Two")] {
    tab.type("Name", name)
    tab.click("Save")
  }

  for tab in [first, second] { expect own_caves(tab) == ["One: Draft", "Two: Draft"] }
  go_to_own(second, 1)
  shoot(first, dud)
  expect tally(second) == ["0 of 1", "1", "600"]

  // The seed that this clears mustn't come back in the new layout.
  shoot(first, ("200", "20"))
  if each(false, true) { second.click("Start over") }
  edit_cave(first, "One")
  move_piece(first, "Lamp at 900, 400", 700, 500)
  first.click("Save")
  expect tally(second) == ["0 of 1", "0", "0"] and second.is_disabled("Undo")
  expect color_at(second, 700.0, 500.0).r > 240 and cave_name(second) == "One"
  delete_cave(first, "One")
  expect cave_name(second) == "First Light"
  for tab in [first, second] {
    tab.reload()
    expect cave_name(tab) == "First Light" and own_caves(tab) == ["Two: Draft"]
  }
}

test "saving an edit keeps what another tab has done to the cave meanwhile" {
  set_time_limit(120s)
  (tab, other) = (open_game(), open_game())
  shelve(tab, [carved("High Lamp", high_lamp, two_shots)])
  edit_cave(tab, "High Lamp")
  tab.type("Name", "Attic")
  edit_cave(other, "High Lamp")
  move_piece(other, "Lamp at 900, 300", 900, 400)
  other.click("Save")
  shoot(other, first_light_hint)
  tab.click("Save")
  expect own_caves(tab) == ["Attic: Par 1 · Best 1"] and cave_name(other) == "Attic"

  edit_cave(tab, "Attic")
  delete_cave(other, "Attic")
  expect tab.is_visible("This cave has been deleted. Saving makes a new draft of it.")
  tab.click("Save")
  expect own_caves(other) == ["Attic: Draft"] and tally(tab)[1] == "0"
}

test "clicking and typing at random never breaks the workshop" {
  set_time_limit(180s)
  tab = open_game()
  tab.set_frame_rate(1)
  go_to(tab, "Lean Years")
  carve_copy(tab)
  tab.run_random_steps(40)
}
