import test_tabs { BrowserTab, becomes_true, wait }
import ./player { aim_shown, cave, dud, flick, go_to, open_game, scores, shoot, status, tally }

with test_tabs

const offer = "The cave is cleared. Undo brings the beams back."

fn shoot_three(tab: BrowserTab) {
  for angle in ["200", "250", "300"] { shoot(tab, (angle, "20")) }
}

fn has_nothing_to_undo(tab: BrowserTab) -> Bool {
  tally(tab)[1] == "0" and tab.is_disabled("Undo") and tab.is_disabled("Start over")
}

test "one Undo brings back all that Start over cleared, and the next takes back one seed" {
  set_time_limit(120s)
  tab = open_game()
  shoot_three(tab)
  report = status(tab)
  tab.key_down("r")
  tab.key_repeat("r")
  tab.key_up("r")
  tab.press("r")
  expect tally(tab) == ["0 of 1", "0", "0"] and tab.is_disabled("Start over")
  expect tab.is_enabled("Undo") and status(tab) == offer and aim_shown(tab) == ["200.0°", "20"]
  tab.click("Hint")
  tab.click("Undo")
  expect tally(tab) == ["0 of 1", "3", "1,800"] and status(tab) == report
  if each(false, true) { tab.reload() }
  expect tally(tab) == ["0 of 1", "3", "1,800"] and status(tab) == report
  tab.click("Undo")
  expect tally(tab) == ["0 of 1", "2", "1,200"] and aim_shown(tab) == ["300.0°", "20"]
}

test "a win that's cleared while it grows keeps its score, and comes back fully grown" {
  set_time_limit(120s)
  tab = open_game()
  go_to(tab, "The Two Chapels")
  shoot(tab, ("304", "96"))
  flick(tab, ("0", "44"))
  expect becomes_true(10s, () => tally(tab)[0] == "2 of 2")
  expect status(tab) == "Centuries pass…"
  tab.press("r")
  expect tally(tab) == ["0 of 2", "0", "0"] and scores(tab)[1] == "Par 2 · Best 2"
  tab.press("z")
  expect tally(tab) == ["2 of 2", "2", "1,200"] and tab.is_visible("On par")
}

test "a winning seed that's cleared in flight is scored only when it's brought back" {
  set_time_limit(120s)
  tab = open_game()
  flick(tab, ("10", "56"))
  expect status(tab) == "The seed is on its way…"
  tab.press("r")
  expect scores(tab)[0] == "Par 1"
  tab.press("z")
  expect tally(tab) == ["1 of 1", "1", "600"] and tab.is_visible("On par")
  expect scores(tab)[0] == "Par 1 · Best 1"
}

test "cleared beams are gone once a seed is flicked" {
  set_time_limit(120s)
  tab = open_game()
  shoot_three(tab)
  tab.click("Start over")
  shoot(tab, dud)
  tab.click("Undo")
  expect has_nothing_to_undo(tab)
}

test "cleared beams are gone once another tab flicks a seed in their cave" {
  set_time_limit(120s)
  (first, second) = (open_game(), open_game())
  shoot_three(first)
  first.click("Start over")
  expect has_nothing_to_undo(second)
  shoot(second, dud)
  expect tally(first)[1] == "1" and status(first) != offer
  first.click("Undo")
  expect has_nothing_to_undo(first)
}
