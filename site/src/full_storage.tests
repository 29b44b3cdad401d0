import random
import test_tabs { BrowserTab }
import ./player {
  carve, cave_name, delete_cave, dud, edit_cave, first_light_winner, go_to, mirror_copy, open_game,
  own_caves, progress_key, shelf_key, shoot, tally,
}

with test_tabs

const notice = "Your changes couldn't be saved on this device."

test "caves that found the storage full are saved by the next flick" {
  set_time_limit(120s)
  tab = open_game()
  tab.set_storage_full(true)
  carve(tab, "Mine")
  expect tab.is_visible(notice)
  tab.click("Dismiss")
  mirror_copy(tab)
  tab.set_storage_full(false)
  shoot(tab, dud)
  tab.reload()
  expect cave_name(tab) == "Mirror of Mine" and tally(tab)[1] == "1"
  expect own_caves(tab) == ["Mine: Draft", "Mirror of Mine: Draft"]
  expect tab.browser_messages() == []
}

test "a par that found the storage full is saved by Start over" {
  set_time_limit(120s)
  tab = open_game()
  carve(tab, "Mine")
  tab.set_storage_full(true)
  shoot(tab, first_light_winner)
  tab.set_storage_full(false)
  tab.click("Start over")
  expect not tab.is_visible(notice)
  go_to(tab, "Thin Water")
  tab.reload()
  expect own_caves(tab) == ["Mine: Par 1 · Best 1"]
  tab.click("Caves")
  expect tab.is_enabled("Share Mine")
}

test "a cave that couldn't be saved is kept along with one that another tab has saved since" {
  set_time_limit(120s)
  (first, second) = (open_game(), open_game())
  first.set_storage_full(true)
  carve(first, "Mine")
  first.set_storage_full(false)
  mirror_copy(second)
  mirror_copy(first)
  oldest_first: List<Text> = [
    "Mine: Draft",
    "Mirror of First Light: Par 1",
    "Mirror of Mine: Draft",
  ]
  for tab in [first, second] { expect own_caves(tab) == oldest_first }
  for tab in [first, second] {
    tab.reload()
    expect own_caves(tab) == oldest_first
  }
}

test "a tab with unsaved changes still follows another, and doesn't undo its work" {
  set_time_limit(120s)
  (first, second) = (open_game(), open_game())
  carve(first, "Old")
  first.set_storage_full(true)
  carve(first, "Mine")
  go_to(first, "First Light")
  first.set_storage_full(false)
  delete_cave(second, "Old")
  shoot(second, dud)
  expect own_caves(first) == ["Mine: Draft"] and tally(first)[1] == "1"
  shoot(first, first_light_winner)
  second.reload()
  expect own_caves(second) == ["Mine: Draft"] and tally(second) == ["1 of 1", "2", "1,200"]
}

test "an unsaved name brings back a cave that another tab has deleted" {
  set_time_limit(120s)
  (first, second) = (open_game(), open_game())
  carve(first, "Mine")
  first.set_storage_full(true)
  edit_cave(first, "Mine")
  first.type("Name", "A longer name")
  first.click("Save")
  first.set_storage_full(false)
  delete_cave(second, "Mine")
  shoot(first, dud)
  for tab in [first, second] {
    tab.reload()
    expect tab.browser_messages() == [] and own_caves(tab) == ["A longer name: Draft"]
    expect cave_name(tab) == "A longer name" and tally(tab)[1] == "1"
  }
}

test "beams that couldn't be saved stay on the screen when another tab saves" {
  set_time_limit(120s)
  tab = open_game()
  tab.set_storage_full(true)
  shoot(tab, dud)
  tab.store(:local, progress_key, `{"cave":"Bank Shot"}`)
  expect tally(tab)[1] == "1" and tab.is_visible(notice)
}

test "unsaved caves outlast a save that's removed or damaged, or was changed unheard" {
  set_time_limit(120s)
  tab = open_game()
  carve(tab, "Old")
  tab.set_storage_full(true)
  carve(tab, "Mine")
  tab.click("Mute")
  tab.set_storage_full(false)
  (text, is_heard, kept) = each<(Str?, Bool, List<Text>)>(
    (none, true, ["Old: Draft", "Mine: Draft"]),
    ("[", true, ["Old: Draft", "Mine: Draft"]),
    (`{"caves":{}}`, false, ["Mine: Draft"]),
  )

  tab.store(:local, shelf_key, text, is_heard: is_heard)
  go_to(tab, "Mine")
  expect not tab.is_visible(notice)
  tab.reload()
  expect own_caves(tab) == kept and tab.attribute("Mute", "aria-pressed") == "true"
}

test "an unsaved layout doesn't get the beams or score of one that another tab has carved" {
  set_time_limit(120s)
  (first, second) = (open_game(), open_game())
  carve(first, "Mine")
  for (tab, richness, aim) in [(first, "171", dud), (second, "172", first_light_winner)] {
    tab.set_storage_full(tab == first)
    edit_cave(tab, "Mine")
    tab.type("Water's richness", richness)
    tab.click("Save")
    shoot(tab, aim)
  }

  first.set_storage_full(false)
  go_to(first, "Mine")
  second.reload()
  expect own_caves(second) == ["Mine: Draft"] and tally(second) == ["0 of 1", "1", "600"]
  edit_cave(second, "Mine")
  expect second.value("Water's richness") == "171"
}

type Move = carve | rename | reshape | win | miss | delete

// A cave as its maker left it. A best score is also its par.
data Made { name: Text, seeds: Int = 0, best: Int? = none }

fn Made.card(self) -> Text {
  if @best is some(best) { "{@name}: Par {best} · Best {best}" } else { "{@name}: Draft" }
}

// Each move is made in the tab's newest cave, which is open. `number` is different each time.
fn make(tab: BrowserTab, edit caves: List<Made>, move: Move, number: Int) {
  if move == :carve or caves.is_empty() {
    carve(tab, "Cave {number}")
    return caves.push(Made { name: "Cave {number}" })
  }

  edit newest = caves[caves.size - 1]
  match move {
    :carve => panic("that's been done")
    :rename => {
      edit_cave(tab, newest.name)
      newest.name = "Cave {number}"
      tab.type("Name", newest.name)
      tab.click("Save")
    }
    :reshape => {
      edit_cave(tab, newest.name)
      tab.type("Water's richness", "{171 + number}")
      tab.click("Save")
      newest = Made { name: newest.name }
    }
    :win | :miss => {
      tab.press("r")
      shoot(tab, if move == :win { first_light_winner } else { dud })
      newest.seeds = 1
      if move == :win { newest.best = 1 }
    }
    :delete => {
      delete_cave(tab, newest.name)
      _ = caves.pop()
      if caves.last() is some(older) { go_to(tab, older.name) }
    }
  }
}

// The model knows nothing of storage: a reload has to find all that was done.
test "whatever two tabs do as the storage fills and frees, their next moves save all of it" {
  set_time_limit(300s)
  (last_move, draw) = each(("Flick", 1), ("Undo", 2), ("Start over", 3), ("Caves", 4))
  var dice = random.new(u64(draw))
  tabs = [open_game(), open_game()]
  var made = [List<Made>(), List<Made>()]

  // Each tab has a cave of the eight to make its last move in.
  homes = ["First Light", "Thin Water"]
  for i, tab in tabs {
    tab.set_frame_rate(1)
    make(tab, edit made[i], :carve, i)
  }

  var moves = List.filled_by(2 * Move.all.size, i => (i % 2, Move.all[i / 2]))
  dice.shuffle(edit moves)
  for step, (player, move) in moves {
    tab = tabs[player]
    tab.set_storage_full(dice.below(3) > 0)
    make(tab, edit made[player], move, 2 + step)
  }

  for i, tab in tabs {
    tab.set_storage_full(true)
    make(tab, edit made[i], :win, 20 + i)
    go_to(tab, homes[i])
    shoot(tab, dud)
  }

  for tab in tabs { tab.set_storage_full(false) }
  for i, tab in tabs {
    match last_move {
      "Flick" => shoot(tab, ("200", "20"))
      "Caves" => go_to(tab, homes[i])
      else => tab.click(last_move)
    }
  }

  tabs[1].close()
  tab = tabs[0]
  tab.reload()
  caves = made[0] + made[1]
  expect own_caves(tab).sorted() == caves.map(cave => cave.card()).sorted()
  seeds = match last_move {
    "Flick" => 2
    "Caves" => 1
    else => 0
  }

  for cave in caves + homes.map(name => Made { name, seeds }) {
    go_to(tab, cave.name)
    expect (cave.name, tally(tab)[1]) == (cave.name, "{cave.seeds}")
  }

  expect tab.browser_messages() == []
}
