import random
import test_tabs
import ./player { carve_copy, edit_cave, open_game, place_shown, refusal }

with test_tabs

const not_whole = "Places, radii and richness must be whole numbers."

test "a richness that isn't a whole number doesn't take the lamp's new place with it" {
  set_time_limit(120s)
  tab = open_game()
  carve_copy(tab)
  tab.type("Y", "300")
  tab.type("Water's richness", each("85.5", ""))
  tab.click("Save")
  expect refusal(tab) == not_whole
  expect place_shown(tab) == "900, 300" and tab.value("Water's richness") == "170"
  tab.type("Water's richness", "85")
  tab.click("Save")
  edit_cave(tab, "First Light")
  expect place_shown(tab) == "900, 300" and tab.value("Water's richness") == "85"
}

test "an X that isn't a number takes its Y with it, but not the water's richness" {
  set_time_limit(120s)
  tab = open_game()
  carve_copy(tab)
  for (field, text) in [("X", "abc"), ("Y", "300"), ("Water's richness", "85")] {
    tab.type(field, text)
  }

  tab.click("Save")
  expect refusal(tab) == not_whole
  expect place_shown(tab) == "900, 400" and tab.value("Water's richness") == "85"
  tab.click("Undo")
  expect tab.value("Water's richness") == "170" and tab.is_disabled("Undo")
}

// Each edit is tried good, unsound and unreadable, beside each kind of the other.
test "a piece's numbers and the water's richness each take effect exactly if they're good" {
  set_time_limit(180s)
  tab = open_game()
  tab.set_frame_rate(1)
  carve_copy(tab)
  tab.click("Add patch")
  fields = ["X", "Y", "Radius", "Richness"]
  (first, typed) = (["600", "450", "150", "0"], ["700", "500", "90", "30"])
  buttons = ["Place", "Set", "Save", "Add corner"]
  var dice = random.new(1)
  for mistake in [
    none, some("2000"), some("-1"), some("7.5"), some(""), some("99999999999999999999"),
  ] {
    for water in ["85", "300", "85.5", ""] {
      at_fault = dice.below(fields.size)
      for i, field in fields {
        tab.type(field, if i == at_fault { mistake else typed[i] } else { typed[i] })
      }

      tab.type("Water's richness", water)
      is_all_good = mistake is none and water == "85"
      tab.click(buttons[dice.below(if is_all_good { 2 } else { buttons.size })])
      shown = (fields.map(field => tab.value(field)).join(" "), tab.value("Water's richness"))
      kept = (if mistake is none { typed } else { first }).join(" ")
      expect (mistake, water, shown)
        == (mistake, water, (kept, Text(if water == "85" { "85" } else { "170" })))
      expect (refusal(tab) == "") == is_all_good

      // Each that took effect is one step to undo, and a refused one is none.
      for _ in 0..[mistake is none, water == "85"].count(it => it) { tab.click("Undo") }
      expect fields.map(field => tab.value(field)).join(" ") == first.join(" ")
      expect tab.value("Water's richness") == "170"
    }
  }

  tab.click("Undo")
  expect tab.is_disabled("Undo")
}
