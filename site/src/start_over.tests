import random
import test_tabs { BrowserTab, TestColor, becomes_true, wait }
import ./caves { levels }
import ./player {
  aim_shown, cave, dud, first_light_hint, flick, go_to, open_game, progress_key, scores, shoot,
  shoot_three, status, tally,
}

with test_tabs

const offer = "The cave is cleared. Undo brings the beams back."

fn has_nothing_to_undo(tab: BrowserTab) -> Bool {
  tally(tab)[1] == "0" and tab.is_disabled("Undo") and tab.is_disabled("Start over")
}

test "one Undo brings back all that Start over cleared, and the next takes back one seed" {
  set_time_limit(120s)
  tab = open_game()
  shoot_three(tab)
  report = status(tab)
  tab.key_down("r")
  tab.key_repeat("r")
  tab.key_up("r")
  tab.press("r")
  expect tally(tab) == ["0 of 1", "0", "0"] and tab.is_disabled("Start over")
  expect tab.is_enabled("Undo") and status(tab) == offer and aim_shown(tab) == ["200.0°", "20"]
  tab.click("Hint")
  tab.click("Undo")
  expect tally(tab) == ["0 of 1", "3", "1,800"] and status(tab) == report
  if each(false, true) { tab.reload() }
  expect tally(tab) == ["0 of 1", "3", "1,800"] and status(tab) == report
  tab.click("Undo")
  expect tally(tab) == ["0 of 1", "2", "1,200"] and aim_shown(tab) == ["300.0°", "20"]
}

test "a win that's cleared while it grows keeps its score, and comes back fully grown" {
  set_time_limit(120s)
  tab = open_game()
  go_to(tab, "The Two Chapels")
  shoot(tab, ("304", "96"))
  flick(tab, ("0", "44"))
  expect becomes_true(10s, () => tally(tab)[0] == "2 of 2")
  expect status(tab) == "Centuries pass…"
  tab.press("r")
  expect tally(tab) == ["0 of 2", "0", "0"] and scores(tab)[1] == "Par 2 · Best 2"
  tab.press("z")
  expect tally(tab) == ["2 of 2", "2", "1,200"] and tab.is_visible("On par")
}

test "a winning seed that's cleared in flight is scored only when it's brought back" {
  set_time_limit(120s)
  tab = open_game()
  flick(tab, first_light_hint)
  expect status(tab) == "The seed is on its way…"
  tab.press("r")
  expect scores(tab)[0] == "Par 1"
  tab.press("z")
  expect tally(tab) == ["1 of 1", "1", "600"] and tab.is_visible("On par")
  expect scores(tab)[0] == "Par 1 · Best 1"
}

test "cleared beams are gone once a seed is flicked" {
  set_time_limit(120s)
  tab = open_game()
  shoot_three(tab)
  tab.click("Start over")
  shoot(tab, dud)
  tab.click("Undo")
  expect has_nothing_to_undo(tab)
}

test "cleared beams are gone once another tab flicks a seed in their cave" {
  set_time_limit(120s)
  (first, second) = (open_game(), open_game())
  shoot_three(first)
  first.click("Start over")
  expect has_nothing_to_undo(second)
  shoot(second, dud)
  expect tally(first)[1] == "1" and status(first) != offer
  first.click("Undo")
  expect has_nothing_to_undo(first)
}

test "cleared beams outlast aiming, a refused shot, and whatever another tab does but flick here" {
  set_time_limit(120s)
  (tab, other) = (open_game(), open_game())
  shoot_three(tab)
  tab.click("Start over")
  tab.press("left")
  flick(tab, ("68", "34"))
  expect status(tab).starts_with("A seed would have no room")
  other.reload()
  go_to(other, "Bank Shot")
  shoot(other, dud)
  go_to(other, "First Light")
  tab.click("Undo")
  expect tally(tab) == ["0 of 1", "3", "1,800"] and tally(other) == ["0 of 1", "3", "1,800"]
}

test "cleared beams are gone once this tab opens a cave, even the same one, or reloads" {
  set_time_limit(120s)
  tab = open_game()
  shoot(tab, dud)
  tab.click("Start over")
  if each(true, false) { go_to(tab, "First Light") } else { tab.reload() }
  expect has_nothing_to_undo(tab) and status(tab) != offer
}

test "cleared beams come back even if they couldn't be saved" {
  set_time_limit(120s)
  tab = open_game()
  tab.set_storage_full(true)
  shoot_three(tab)
  tab.click("Start over")
  tab.click("Undo")
  expect tally(tab) == ["0 of 1", "3", "1,800"]
}

test "cleared beams that couldn't be saved are gone once another tab flicks and takes it back" {
  set_time_limit(120s)
  (first, second) = (open_game(), open_game())
  first.set_storage_full(true)
  shoot(first, dud)
  first.click("Start over")
  expect first.is_enabled("Undo")
  first.set_storage_full(false)
  shoot(second, ("200", "20"))
  second.click("Undo")
  expect has_nothing_to_undo(first) and status(first) == levels[0].tip
}

// The beams, the mineral and the light, as they're drawn at a grid of places.
fn picture(tab: BrowserTab) -> List<TestColor> {
  box = tab.bounding_box(cave)
  List.filled_by(60, i => {
    tab.color_at(cave, box.width * F64(1 + i % 10) / 11.0, box.height * F64(1 + i / 10) / 7.0)
  })
}

// Both browsers follow the cave's solution for a while, and then shoot at random. One lets the
// last seed finish, and the other clears it at some point in its flight or its centuries.
test "Start over and then Undo leaves any game as if its seeds had finished" {
  set_time_limit(180s)
  index = each(0..levels.size)
  var dice = random.new(u64(index))
  (patient, hasty) = (open_game(browser: "patient"), open_game(browser: "hasty"))
  followed = 1 + dice.below(levels[index].par())
  aims = levels[index].solution[..followed].map(aim => ("{aim.degrees()}", "{aim.power}"))
    + List.filled_by(if followed < levels[index].par() { 2 } else { 0 }, _ => {
      ("{dice.below(360)}", "{10 + dice.below(91)}")
    })

  for tab in [patient, hasty] {
    tab.set_reduced_motion(true)
    tab.set_frame_rate(1)
    go_to(tab, levels[index].name)
    for (angle, power) in aims {
      tab.click(cave)

      // A random shot may have won.
      if tab.is_visible("Flick") { flick(tab, (angle[..], power[..])) }
    }
  }

  wait(1s * dice.below(12))
  patient.click(cave)
  hasty.press("r")
  expect tally(hasty)[1] == "0"
  hasty.press("z")
  for tab in [patient, hasty] {
    if tab.is_visible("Flick") {
      tab.type("Angle", "90")
      tab.type("Power", "10")
    }
  }

  // The glow takes a while to pass along a chain.
  wait(16s)
  expect tally(hasty) == tally(patient) and status(hasty) == status(patient)
  expect picture(hasty) == picture(patient)
  expect hasty.stored(:local, progress_key) == patient.stored(:local, progress_key)
}

// Copies what one browser has saved to another, whose tab isn't told.
fn copy_saves(from: BrowserTab, to: BrowserTab) {
  for key in from.stored_keys(:local) {
    to.store(:local, key, from.stored(:local, key).map(text => text[..]), is_heard: false)
  }
}

test "cleared beams are gone if a seed was flicked and taken back while this tab slept" {
  set_time_limit(120s)
  (tab, other) = (open_game(), open_game(browser: "other"))
  shoot_three(tab)
  tab.click("Start over")
  expect tab.is_enabled("Undo")
  tab.hide()
  copy_saves(tab, other)
  other.reload()
  shoot(other, dud)
  other.click(each("Undo", "Start over"))
  copy_saves(other, tab)
  tab.show()
  expect has_nothing_to_undo(tab) and status(tab) != offer
}
