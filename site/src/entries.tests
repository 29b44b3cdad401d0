import test_tabs
import ./player { carve_copy, edit_cave, open_game, place_shown, refusal }

with test_tabs

const not_whole = "Places, radii and richness must be whole numbers."

test "a richness that isn't a whole number doesn't take the lamp's new place with it" {
  set_time_limit(120s)
  tab = open_game()
  carve_copy(tab)
  tab.type("Y", "300")
  tab.type("Water's richness", each("85.5", ""))
  tab.click("Save")
  expect refusal(tab) == not_whole
  expect place_shown(tab) == "900, 300" and tab.value("Water's richness") == "170"
  tab.type("Water's richness", "85")
  tab.click("Save")
  edit_cave(tab, "First Light")
  expect place_shown(tab) == "900, 300" and tab.value("Water's richness") == "85"
}

test "an X that isn't a number takes its Y with it, but not the water's richness" {
  set_time_limit(120s)
  tab = open_game()
  carve_copy(tab)
  for (field, text) in [("X", "abc"), ("Y", "300"), ("Water's richness", "85")] {
    tab.type(field, text)
  }

  tab.click("Save")
  expect refusal(tab) == not_whole
  expect place_shown(tab) == "900, 400" and tab.value("Water's richness") == "85"
  tab.click("Undo")
  expect tab.value("Water's richness") == "170" and tab.is_disabled("Undo")
}
