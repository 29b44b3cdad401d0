// What a reload finds, even in a save that has been damaged or removed.
import test_tabs
import ./player {
  cave_name, dud, first_light_winner, go_to, open_game, progress_key, scores, shoot, status, tally,
}

with test_tabs

test "each cave keeps its beams through a visit to another and a reload, and can still be undone" {
  set_time_limit(120s)
  tab = open_game()
  shoot(tab, dud)
  go_to(tab, "Bank Shot")
  tab.reload()
  expect cave_name(tab) == "Bank Shot" and tally(tab) == ["0 of 2", "0", "0"]
  go_to(tab, "First Light")
  tab.reload()
  expect tally(tab) == ["0 of 1", "1", "600"] and status(tab).starts_with("The beam grew 1.7 m")
  tab.click("Undo")
  tab.reload()
  expect tally(tab) == ["0 of 1", "0", "0"]
}

test "muting is remembered" {
  tab = open_game()
  expect tab.attribute("Mute", "aria-pressed") == "false"
  tab.click("Mute")
  tab.reload()
  expect tab.attribute("Mute", "aria-pressed") == "true"
}

test "a save that's damaged, or names an unknown cave, opens the first cave" {
  tab = open_game()
  text = each(`{"cave":"Atlantis"}`, `{"shots":{"First Light":[{"notch":9999,"power":1}]}}`, "[")
  tab.store(:local, progress_key, text)
  tab.reload()
  expect cave_name(tab) == "First Light" and tally(tab) == ["0 of 1", "0", "0"]
}

test "a damaged shot or score costs no other score, and a real win replaces a false one" {
  set_time_limit(120s)
  tab = open_game()
  shots = `{"First Light":[{"notch":540,"power":20},{"notch":9999,"power":1}]}`
  best = `{"First Light":-3,"Bank Shot":4}`
  tab.store(:local, progress_key, "\{\"shots\":{shots},\"best\":{best}}")
  tab.reload()
  expect tally(tab) == ["0 of 1", "1", "600"]
  expect scores(tab)[..3] == ["Par 1", "Par 2", "Par 2 · Best 4"]
  shoot(tab, first_light_winner)
  tab.reload()
  expect scores(tab)[..3] == ["Par 1 · Best 2", "Par 2", "Par 2 · Best 4"]
}

test "beams outlast a save that's damaged while they're on the screen" {
  set_time_limit(120s)
  tab = open_game()
  shoot(tab, dud)
  tab.store(:local, progress_key, "[")
  shoot(tab, ("200", "20"))
  tab.reload()
  expect tally(tab)[1] == "2"
}

test "a win that's on the screen keeps its score if the save is removed" {
  set_time_limit(120s)
  tab = open_game()
  shoot(tab, first_light_winner)
  tab.store(:local, progress_key, none)
  tab.reload()
  expect scores(tab)[0] == "Par 1 · Best 1"
}
