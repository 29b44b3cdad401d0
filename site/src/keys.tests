import test_tabs { BrowserTab, role }
import ./player {
  activate, aim_shown, dud, go_to, open_game, place_shown, pull, reach, shoot, shoot_three, status,
  tally, first_light_winner,
}
import ./samples { link_a }

with test_tabs

test "the arrows aim, Space flicks and then skips ahead, and Z undoes" {
  tab = open_game()
  for key in ["left", "left", "shift+right", "down", "shift+up"] { tab.press(key) }
  expect aim_shown(tab) == ["33.5°", "37"]
  tab.press("space")
  tab.press("space")
  expect tally(tab) == ["0 of 1", "1", "600"]
  tab.press("z")
  expect tally(tab) == ["0 of 1", "0", "0"]
}

test "holding Space spends just one seed" {
  tab = open_game()
  tab.key_down("space")
  for _ in 0..4 { tab.key_repeat("space") }
  expect tally(tab)[1] == "1"
}

test "Escape calls off a drag" {
  tab = open_game()
  pull(tab, -100.0, 0.0)
  tab.press("escape")
  tab.pointer_up()
  expect tally(tab)[1] == "0" and aim_shown(tab) == ["30.0°", "40"]
}

test "Space presses a button that has the focus, but flicks once the arrows have been used" {
  tab = open_game()
  shoot_three(tab)
  expect tally(tab)[1] == "3"
  tab.click("Undo")
  tab.press("space")
  expect tally(tab)[1] == "1"
  tab.press("left")
  tab.press("space")
  expect tally(tab)[1] == "2"
}

test "a slider that has the focus keeps the arrows for itself" {
  tab = open_game()
  tab.press_in("Power", "left")
  expect aim_shown(tab) == ["30.0°", "39"]
}

test "keys don't play the game behind the help" {
  tab = open_game()
  tab.click("How to play")
  expect tab.is_visible(role(:dialog, "How to play"))
  tab.press("left")
  tab.press("space")
  expect not tab.is_visible(role(:dialog, "How to play"))
  expect tally(tab)[1] == "0" and aim_shown(tab) == ["30.0°", "40"]
}

test "Space flicks after Start over has emptied the cave" {
  tab = open_game()
  shoot(tab, dud)
  tab.click("Start over")
  tab.press("space")
  expect tally(tab)[1] == "1"
}

test "after any button is pressed, Space either belongs to it or plays on" {
  set_time_limit(180s)
  tab = open_game()
  for (aim, button) in [
    (dud, "Undo"),
    (dud, "Start over"),
    (dud, "Hint"),
    (dud, "Mute"),
    (dud, "Flick"),
    (first_light_winner, "Undo"),
    (first_light_winner, "Start over"),
    (first_light_winner, "Next cave"),
  ] {
    tab.press("r")
    shoot(tab, aim)
    if button == "Flick" { tab.type("Angle", "200") }
    tab.click(button)
    if tab.is_visible(button) and tab.is_focused(button) { continue }
    before = tally(tab)
    tab.press("space")
    expect (button, tally(tab)) != (button, before)
  }
}

fn key_in(tab: BrowserTab, field: Str, text: Str) {
  reach(tab, field)
  tab.press("ctrl+a")
  for letter in text.chars {
    tab.press(if letter == ' ' { "space" } else { "{letter}" })
  }
}

// Turns the sling in steps of 2° and then of half a degree, and the power in fours and then ones.
fn shoot_by_keys(tab: BrowserTab, notches: Int, power: Int) {
  for (amount, more, less) in [(notches, "left", "right"), (power, "up", "down")] {
    key = if amount > 0 { more } else { less }
    for _ in 0..amount.abs() / 4 { tab.press(key) }
    for _ in 0..amount.abs() % 4 { tab.press("shift+{key}") }
  }

  for _ in 0..2 { tab.press("space") }
}

test "a cave can be carved, won and shared by the keyboard alone" {
  set_time_limit(300s)
  tab = open_game()
  tab.resize(1280, 800)
  shoot_by_keys(tab, 0, 0)
  for button in ["Caves", "Carve a copy"] { activate(tab, button) }
  key_in(tab, "Y", "300")
  tab.press("enter")
  reach(tab, "Piece")
  tab.press("down")
  expect place_shown(tab) == "330, 560"
  key_in(tab, "Name", "rzh ")
  expect tab.value("Name") == "rzh "
  key_in(tab, "Name", "High Lamp")
  activate(tab, "Save")
  shoot_by_keys(tab, -40, 16)
  expect status(tab).starts_with("The beam grew 6.1 m and may grow on")
  tab.press("z")
  shoot_by_keys(tab, -200, -36)
  shoot_by_keys(tab, 206, 34)
  activate(tab, "Share")
  expect tab.value("Link").ends_with(link_a)

  // The game behind the workshop has its one seed still.
  tab.press("escape")
  go_to(tab, "First Light")
  expect tally(tab)[1] == "1"
}
