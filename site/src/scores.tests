// When a win is scored, and what the victory bar says of it.
import test_tabs { becomes_true, css, role }
import ./player {
  cave_name, color_at, dud, first_light_hint, first_light_winner, flick, follow_hint, go_to,
  open_game, scores, shoot, status, tally,
}

with test_tabs

test "a win is scored against par, and leads on to the next cave" {
  set_time_limit(120s)
  tab = open_game()
  shoot(tab, dud)
  shoot(tab, first_light_winner)
  expect tab.is_visible("1 over par") and tab.is_visible(role(:img, "2 of 3 stars"))
  expect color_at(tab, 700.0, 450.0).r < 100
  tab.click("Next cave")
  expect cave_name(tab) == "The Two Chapels" and tab.texts(css(".par")) == ["2"]
  expect tally(tab) == ["0 of 2", "0", "0"] and tab.is_disabled("Undo")

  // This cave's lamp is drawn where the first had open water.
  expect color_at(tab, 700.0, 450.0).r > 240
}

test "the last cave's victory bar leads back to the first" {
  set_time_limit(120s)
  tab = open_game()
  tab.resize(400, 700)
  go_to(tab, "Hall of Giants")
  for _ in 0..6 { follow_hint(tab) }
  expect tally(tab) == ["4 of 4", "6", "3,600"] and tab.is_visible("On par")
  tab.click("First cave")
  expect cave_name(tab) == "First Light" and tally(tab) == ["0 of 1", "0", "0"]
}

test "a winning seed counts even if the player leaves while it's in flight" {
  tab = open_game()
  flick(tab, first_light_winner)
  if each(true, false) { tab.reload() } else { go_to(tab, "Bank Shot") }
  expect scores(tab)[0] == "Par 1 · Best 1"
}

test "a seed that's undone in flight scores nothing" {
  tab = open_game()
  flick(tab, first_light_winner)
  tab.click("Undo")
  tab.reload()
  expect scores(tab)[0] == "Par 1"
}

test "a win is kept from when the tally shows it, though the victory bar waits for the centuries" {
  set_time_limit(120s)
  tab = open_game()
  flick(tab, first_light_hint)
  expect becomes_true(5s, () => tally(tab)[0] == "1 of 1")
  expect status(tab) == "Centuries pass…" and not tab.is_visible("On par")
  tab.click(each("Undo", "Start over"))
  expect tally(tab) == ["0 of 1", "0", "0"] and scores(tab)[0] == "Par 1 · Best 1"
  tab.reload()
  expect scores(tab)[0] == "Par 1 · Best 1"
  tab.click("Caves")
  expect tab.is_visible("3 of 24 stars")
}

test "a seed that's undone before the last alcove lights scores nothing" {
  set_time_limit(120s)
  tab = open_game()
  flick(tab, first_light_hint)
  expect becomes_true(5s, () => (tally(tab)[2].to_int() else 0) >= 200)
  expect tally(tab)[0] == "0 of 1"
  tab.click("Undo")
  tab.reload()
  expect scores(tab)[0] == "Par 1"
}
