import test_tabs { css, role, wait }
import ./player {
  aim_shown, cave, color_at, dud, first_light_hint, first_light_winner, flick, open_game, pull,
  shoot, status, tally,
}

with test_tabs

test "First Light is won as README.md says" {
  set_time_limit(120s)
  tab = open_game()
  flick(tab, first_light_hint)
  wait(6s)
  expect status(tab) == "Every alcove is lit, after 1 seed and 600 years."
  expect tab.is_visible("On par") and tab.is_visible(role(:img, "3 of 3 stars"))
  expect tab.is_visible("Next cave")
}

test "pulling back and letting go grows a beam from the alcove to the lamp" {
  set_time_limit(120s)
  tab = open_game()
  expect color_at(tab, 1100.0, 406.0).r < 60
  pull(tab, -139.0, 32.0)
  tab.pointer_up()
  wait(6s)
  expect color_at(tab, 1100.0, 406.0).r > 150
}

test "the alcove is drawn dark until a lit beam reaches it" {
  set_time_limit(120s)
  tab = open_game()
  expect color_at(tab, 1262.0, 490.0).r < 70
  pull(tab, -139.0, 32.0)
  tab.pointer_up()
  tab.click(cave)
  wait(2s)
  expect color_at(tab, 1262.0, 490.0).r > 100
}

test "the tally and the report follow each seed" {
  set_time_limit(120s)
  tab = open_game()
  expect tally(tab) == ["0 of 1", "0", "0"]
  flick(tab, dud)
  expect status(tab) == "The seed is on its way…" and tab.is_disabled("Flick")
  wait(2s)
  expect status(tab) == "Centuries pass…"
  wait(3s)
  expect tally(tab) == ["0 of 1", "1", "600"]
  expect status(tab) == "The beam grew 1.7 m and met the sling. No chain joins it to the lamp yet."
  shoot(tab, first_light_winner)
  expect tally(tab) == ["1 of 1", "2", "1,200"]
  expect status(tab) == "Every alcove is lit, after 2 seeds and 1,200 years."
}

test "Undo takes back a seed, its beam and the mineral that it ate, and restores its aim" {
  set_time_limit(120s)
  tab = open_game()
  expect tab.is_disabled("Undo")
  water = color_at(tab, 380.0, 660.0).g
  shoot(tab, dud)
  expect color_at(tab, 330.0, 680.0).r > 70 and color_at(tab, 380.0, 660.0).g < water - 8
  tab.type("Angle", "90")
  tab.click("Undo")
  expect tally(tab) == ["0 of 1", "0", "0"] and aim_shown(tab) == ["270.0°", "20"]

  // The aim's preview would be drawn just where the beam was.
  tab.type("Angle", "160")
  expect color_at(tab, 330.0, 680.0).r < 40 and color_at(tab, 380.0, 660.0).g == water
}

test "Undo and Start over also work while a seed is flying or growing" {
  set_time_limit(120s)
  tab = open_game()
  shoot(tab, dud)
  flick(tab, first_light_winner)
  wait(each(500ms, 2s))
  (button, seeds, years) = each(("Undo", "1", "600"), ("Start over", "0", "0"))
  tab.click(button)
  wait(1s)
  expect tally(tab) == ["0 of 1", seeds, years]
}

test "a seed that would have no room to grow is kept, and the page says why" {
  tab = open_game()
  shoot(tab, dud)

  // The same shot now lands on the first beam's tip, right against the sling's ring.
  flick(tab, dud)
  expect status(tab) == "A seed would have no room to grow there. Try another aim."
  expect tally(tab) == ["0 of 1", "1", "600"]
  tab.type("Angle", "90")
  expect status(tab).starts_with("The beam grew")
}

test "hints aim each seed of a solution, and say how far back to go after a stray one" {
  set_time_limit(120s)
  tab = open_game()
  tab.click("Caves")
  tab.click(css(".picker b", text: "Bank Shot"))
  tab.click("Hint")
  expect aim_shown(tab) == ["108.0°", "76"] and tally(tab)[1] == "0"
  tab.click("Flick")
  tab.click(cave)
  shoot(tab, dud)
  tab.click("Hint")
  expect status(tab) == "Hints follow one way through. Undo 1 seed to rejoin it."
  for button in ["Undo", "Hint", "Flick", cave] { tab.click(button) }
  expect tally(tab) == ["2 of 2", "2", "1,200"] and tab.is_disabled("Hint")
}

test "clicking and reloading at random never breaks the page" {
  set_time_limit(180s)
  tab = open_game()
  tab.set_frame_rate(1)
  tab.run_random_steps(40)
}
