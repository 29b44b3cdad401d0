import test_tabs { becomes_true, css, role }
import ./plan { Plan }
import ./player {
  aim_shown, carve, cave_name, delete_cave, dud, first_light_winner, flick, go_to_own,
  high_lamp_winner, open_game, own_caves, par_shown, progress_key, scores, shelf_key, shelve, shoot,
  status, tally,
}
import ./samples { carved, high_lamp, two_shots }

with test_tabs

const draft = carved("High Lamp", high_lamp, [])

test "a draft has no par, stars or hints, until its maker's win is kept" {
  set_time_limit(120s)
  tab = open_game()
  shelve(tab, [draft])
  go_to_own(tab, 1)
  expect par_shown(tab) == "–" and tab.is_disabled("Hint") and tab.count(css(".caption")) == 0
  tab.press("h")
  expect aim_shown(tab) == ["30.0°", "40"] and own_caves(tab) == ["High Lamp: Draft"]

  // A seed that's taken back in flight sets nothing.
  flick(tab, high_lamp_winner)
  tab.click("Undo")
  expect par_shown(tab) == "–"
  shoot(tab, dud)
  flick(tab, high_lamp_winner)
  expect becomes_true(10s, () => tally(tab)[0] == "1 of 1")
  expect par_shown(tab) == "2" and status(tab) == "Centuries pass…"
  tab.press("space")
  expect tab.is_visible(role(:img, "3 of 3 stars")) and not tab.is_visible("Next cave")
  tab.reload()
  expect cave_name(tab) == "High Lamp" and own_caves(tab) == ["High Lamp: Par 2 · Best 2"]
  tab.click("Start over")
  tab.click("Undo")
  expect tally(tab) == ["1 of 1", "2", "1,200"]
}

test "the page says that a cave is a draft, until its maker has won it" {
  set_time_limit(120s)
  tab = open_game()
  carve(tab, "Mine")
  expect status(tab)
    == "This is a draft. Light every alcove to set its par, and then you can share it."
  tab.press("h")
  expect status(tab) == "A cave has no hints until its maker has won it."
  shoot(tab, first_light_winner)
  tab.click("Undo")
  expect status(tab) == "You carved this cave. A win with fewer seeds lowers its par."
}

test "caves of one name keep their own beams and scores, and deleting one asks first" {
  set_time_limit(120s)
  tab = open_game()
  shelve(tab, [carved("First Light", high_lamp, []), carved("First Light", high_lamp, []), draft])
  go_to_own(tab, 1)
  shoot(tab, high_lamp_winner)
  go_to_own(tab, 2)
  expect tally(tab)[1] == "0" and scores(tab)[0] == "Par 1"
  shoot(tab, dud)
  tab.click("Caves")
  tab.click(css(".own li:nth-child(1) button", text: "Delete"))
  tab.click("Cancel")
  expect tab.texts(css(".own small")) == ["Par 1 · Best 1", "Draft", "Draft"]
  tab.click(css(".own li:nth-child(1) button", text: "Delete"))
  tab.click("Delete")
  tab.click("Close")
  tab.reload()
  expect own_caves(tab) == ["First Light: Draft", "High Lamp: Draft"] and tally(tab)[1] == "1"
  expect tab.stored(:local, progress_key)?.contains(`"best":{}`) == true
}

test "a tab follows its cave's new name or deletion, even if it slept through that" {
  set_time_limit(120s)
  tab = open_game()
  shelve(tab, [draft])
  go_to_own(tab, 1)
  shoot(tab, dud)
  is_heard = each(true, false)
  for (caves, name, seeds) in [
    ([carved("Attic", high_lamp, [])].list(), "Attic", "1"),
    ([], "First Light", "0"),
  ] {
    tab.hide()
    shelve(tab, caves, is_heard: is_heard)
    tab.show()
    expect cave_name(tab) == name and tally(tab)[1] == seeds
  }
}

test "a win in a layout that another tab has replaced earns nothing in the new one" {
  set_time_limit(120s)
  tab = open_game()
  shelve(tab, [draft])
  go_to_own(tab, 1)

  // The same shot would win in the new layout too.
  var changed = draft
  changed.reshape(carved("Any", Plan { ..high_lamp, richness: 171 }, []), 1)
  shelve(tab, [changed], is_heard: false)
  shoot(tab, high_lamp_winner)
  expect tally(tab)[1] == "0" and own_caves(tab) == ["High Lamp: Draft"]
}

test "an open cave outlasts a save that's damaged while it's on the screen" {
  set_time_limit(120s)
  tab = open_game()
  shelve(tab, [carved("High Lamp", high_lamp, two_shots)])
  go_to_own(tab, 1)
  tab.store(:local, each(shelf_key, progress_key), "[")
  shoot(tab, dud)
  tab.reload()
  expect cave_name(tab) == "High Lamp" and par_shown(tab) == "2" and tally(tab)[1] == "1"
}

test "deleting the open cave opens First Light, and a seed in flight is dropped with it" {
  set_time_limit(120s)
  tab = open_game()
  shelve(tab, [draft])
  go_to_own(tab, 1)
  flick(tab, high_lamp_winner)
  delete_cave(tab, "High Lamp")
  expect cave_name(tab) == "First Light" and tally(tab) == ["0 of 1", "0", "0"]
  tab.reload()
  expect cave_name(tab) == "First Light" and own_caves(tab) == [] and scores(tab)[0] == "Par 1"
}
