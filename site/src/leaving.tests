import test_tabs { BrowserTab }
import ./player { carve, carve_copy, dud, open_game, shoot }

with test_tabs

// A test's tab always agrees to go.
fn asks_at_reload(tab: BrowserTab) -> Bool {
  before = tab.browser_messages().size
  tab.reload()
  tab.browser_messages()[before..].has("Leave site?")
}

test "a reload asks first if the workshop has edits, or a Save found the storage full" {
  set_time_limit(120s)
  tab = open_game()
  carve_copy(tab)
  tab.click("Add boulder")
  expect asks_at_reload(tab)
  carve_copy(tab)
  tab.type("Y", "300")
  expect asks_at_reload(tab)
  tab.set_storage_full(true)
  carve(tab, "Mine")
  tab.click("Dismiss")
  expect asks_at_reload(tab)
}

test "a reload doesn't ask if nothing would be lost" {
  set_time_limit(120s)
  tab = open_game()
  carve_copy(tab)
  expect not asks_at_reload(tab)
  for buttons in [["Undo"].list(), ["Cancel", "Discard"], ["Save"]] {
    carve_copy(tab)
    tab.click("Add boulder")
    for button in buttons { tab.click(button) }
    expect (buttons, asks_at_reload(tab)) == (buttons, false)
  }

  shoot(tab, dud)
  expect not asks_at_reload(tab)
}
