import test_tabs { BrowserTab }
import ./player {
  carve_copy, cave_name, dud, go_to, mirror_copy, open_game, own_caves, shoot, tally, winner,
}

with test_tabs

const notice = "Your changes couldn't be saved on this device."

fn carve(tab: BrowserTab, name: Str) {
  carve_copy(tab)
  tab.type("Name", name)
  tab.click("Save")
}

test "caves that found the storage full are saved by the next flick" {
  set_time_limit(120s)
  tab = open_game()
  tab.set_storage_full(true)
  carve(tab, "Mine")
  expect tab.is_visible(notice)
  tab.click("Dismiss")
  mirror_copy(tab)
  tab.set_storage_full(false)
  shoot(tab, dud)
  tab.reload()
  expect cave_name(tab) == "Mirror of Mine" and tally(tab)[1] == "1"
  expect own_caves(tab) == ["Mine: Draft", "Mirror of Mine: Draft"]
  expect tab.browser_messages() == []
}

test "a par that found the storage full is saved by Start over" {
  set_time_limit(120s)
  tab = open_game()
  carve(tab, "Mine")
  tab.set_storage_full(true)
  shoot(tab, winner)
  tab.set_storage_full(false)
  tab.click("Start over")
  expect not tab.is_visible(notice)
  go_to(tab, "Thin Water")
  tab.reload()
  expect own_caves(tab) == ["Mine: Par 1 · Best 1"]
  tab.click("Caves")
  expect tab.is_enabled("Share Mine")
}

test "a cave that couldn't be saved is kept along with one that another tab has saved since" {
  set_time_limit(120s)
  (first, second) = (open_game(), open_game())
  first.set_storage_full(true)
  carve(first, "Mine")
  first.set_storage_full(false)
  mirror_copy(second)
  mirror_copy(first)
  oldest_first: List<Text> = [
    "Mine: Draft",
    "Mirror of First Light: Par 1",
    "Mirror of Mine: Draft",
  ]
  for tab in [first, second] { expect own_caves(tab) == oldest_first }
  for tab in [first, second] {
    tab.reload()
    expect own_caves(tab) == oldest_first
  }
}
