import random
import test_tabs { BrowserTab }
import ./player {
  carve, carve_copy, delete_cave, dud, edit_cave, go_to_own, high_lamp_winner, mirror_copy,
  open_game, own_caves, progress_key, shelf_key, shelve, shoot,
}
import ./samples { carved, high_lamp, link_a, two_shots }

with test_tabs

// A test's tab always agrees to go.
fn asks_at_reload(tab: BrowserTab) -> Bool {
  before = tab.browser_messages().size
  tab.reload()
  tab.browser_messages()[before..].has("Leave site?")
}

test "a reload asks first if the workshop has edits, or a Save found the storage full" {
  set_time_limit(120s)
  tab = open_game()
  carve_copy(tab)
  tab.click("Add boulder")
  expect asks_at_reload(tab)
  carve_copy(tab)
  tab.type("Y", "300")
  expect asks_at_reload(tab)
  tab.set_storage_full(true)
  carve(tab, "Mine")
  tab.click("Dismiss")
  expect asks_at_reload(tab)
}

test "a reload doesn't ask if nothing would be lost" {
  set_time_limit(120s)
  tab = open_game()
  carve_copy(tab)
  expect not asks_at_reload(tab)
  for buttons in [["Undo"].list(), ["Cancel", "Discard"], ["Save"]] {
    carve_copy(tab)
    tab.click("Add boulder")
    for button in buttons { tab.click(button) }
    expect (buttons, asks_at_reload(tab)) == (buttons, false)
  }

  shoot(tab, dud)
  expect not asks_at_reload(tab)
}

type Touch = add | type_number | type_nonsense | name | place | choose | undo

fn touch(tab: BrowserTab, touches: [Touch]) {
  carve_copy(tab)
  for it in touches {
    match it {
      :add => tab.click("Add patch")
      :type_number => tab.type("Water's richness", "85")
      :type_nonsense => tab.type("X", "abc")
      :name => tab.type("Name", "Mine")
      :place => tab.click("Place")
      :choose => tab.type("Piece", "Sling at 330, 560")
      :undo => if tab.is_enabled("Undo") { tab.click("Undo") }
    }
  }
}

test "whatever is done in the workshop, a reload asks exactly when Cancel does" {
  set_time_limit(180s)
  tab = open_game()
  var dice = random.new(1), answers = Set<Bool>()
  for first in Touch.all {
    touches = [first, Touch.all[dice.below(Touch.all.size)]]
    touch(tab, touches)
    tab.click("Cancel")
    cancel_asks = tab.is_visible("Discard")
    if cancel_asks { tab.click("Discard") }
    touch(tab, touches)
    expect (touches, asks_at_reload(tab)) == (touches, cancel_asks)
    _ = answers.add(cancel_asks)
  }

  expect answers.size == 2
}

type Deed = carve | mirror | receive | rename | reshape | win | miss | delete | regret | damage

// Each cave's name and par, without its best score.
fn listed(tab: BrowserTab) -> List<Text> {
  own_caves(tab).map(card => Text(card.cut_text(" · ").0))
}

test "whatever is done to my caves, a reload asks exactly when it would change them" {
  set_time_limit(300s)
  is_full = each(true, false)
  tab = open_game()
  tab.set_frame_rate(1)
  for deed in Deed.all {
    tab.set_storage_full(false)
    tab.store(:local, progress_key, none)
    shelve(tab, [carved("Mine", high_lamp, two_shots)])
    go_to_own(tab, 1)
    tab.set_storage_full(is_full)
    match deed {
      :carve => carve(tab, "New")
      :mirror => mirror_copy(tab)
      :receive => tab.visit("/#{link_a}")
      :rename | :reshape => {
        edit_cave(tab, "Mine")
        tab.type(if deed == :rename { "Name" } else { "Y" }, "301")
        tab.click("Save")
      }
      :win => shoot(tab, high_lamp_winner)
      :miss => shoot(tab, dud)
      :delete => delete_cave(tab, "Mine")
      :regret => {
        carve(tab, "New")
        delete_cave(tab, "New")
      }
      :damage => tab.store(:local, shelf_key, "[")
    }

    before = listed(tab)
    has_asked = asks_at_reload(tab)
    expect (deed, has_asked) == (deed, listed(tab) != before)
  }
}
