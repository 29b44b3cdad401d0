import test_tabs { BrowserTab, css, open_blank_tab }
import ./player { carve_copy, cave, go_to, open_game, place_shown, refusal }

with test_tabs

// In a window of this size, a pixel of the workshop's cave is two centimeters.
fn open_workshop(name: Str = "First Light") -> BrowserTab {
  tab = open_game()
  go_to(tab, name)
  carve_copy(tab)
  tab.resize(720, 1000)
  expect tab.bounding_box(cave).width == 720.0
  tab
}

fn point_to(tab: BrowserTab, x: Int, y: Int) { tab.point_at(cave, F64(x / 2), F64(y / 2)) }

fn press_on(tab: BrowserTab, x: Int, y: Int) {
  point_to(tab, x, y)
  tab.pointer_down()
}

test "a drag is one edit, whatever it passes over, and keeps the offset that it began with" {
  set_time_limit(120s)
  tab = open_workshop()
  press_on(tab, 920, 410)
  point_to(tab, 100, 100)
  expect tab.count(css(".unsound")) == 1
  point_to(tab, 700, 600)
  point_to(tab, 920, 310)
  expect tab.count(css(".unsound")) == 0 and tab.count(css(".dragged")) == 1
  tab.pointer_up()
  expect place_shown(tab) == "900, 300" and refusal(tab) == ""
  tab.press("z")
  expect place_shown(tab) == "900, 400" and tab.is_disabled("Undo")
}

test "a drag that ends in an unsound place is refused whole" {
  set_time_limit(120s)
  tab = open_workshop()
  press_on(tab, 640, 200)
  point_to(tab, 640, 400)
  (y, sentence) = each(
    (850, "The wall can't cross or touch itself."),
    (1000, "Every outline, niches included, must lie within 1,440 by 900."),
  )
  point_to(tab, 640, y)
  tab.pointer_up()
  expect refusal(tab) == sentence and place_shown(tab) == "640, 200" and tab.is_disabled("Undo")
}

test "a click only chooses, and Escape or Undo calls off a drag" {
  set_time_limit(120s)
  tab = open_workshop()
  press_on(tab, 330, 560)
  point_to(tab, 334, 562)
  tab.pointer_up()
  expect place_shown(tab) == "330, 560" and tab.is_disabled("Undo")
  for key in ["escape", "z"] {
    press_on(tab, 900, 400)
    point_to(tab, 800, 400)
    tab.press(key)
    point_to(tab, 700, 400)
    tab.pointer_up()
    expect place_shown(tab) == "900, 400" and tab.is_disabled("Undo")
  }
}

test "a boulder is dragged by any part of it, and a corner of it by that corner" {
  set_time_limit(120s)
  tab = open_workshop(name: "The Queen's Eye")
  press_on(tab, 820, 450)
  point_to(tab, 840, 500)
  tab.pointer_up()
  expect place_shown(tab) == "765, 500"
  press_on(tab, 610, 500)
  point_to(tab, 500, 500)
  tab.pointer_up()
  expect place_shown(tab) == "500, 500"
  tab.click("Remove")
  expect tab.count(css("option", showing: "Boulder 1 corner")) == 6
}

test "a finger drags too, a second one doesn't move it, and a canceled touch moves nothing" {
  set_time_limit(120s)
  tab = open_blank_tab()
  tab.add_touch_screen()
  tab.resize(360, 800)
  tab.set_frame_rate(4)
  tab.visit("/")
  carve_copy(tab)
  tab.finger_down(cave, 225.0, 120.0)
  tab.finger_move(cave, 225.0, 95.0)
  tab.finger_down(cave, 82.0, 140.0, finger: 2)
  tab.finger_move(cave, 100.0, 140.0, finger: 2)
  tab.finger_up(finger: 2)
  tab.finger_up()
  expect place_shown(tab) == "900, 300"
  tab.finger_down(cave, 82.0, 140.0)
  tab.finger_move(cave, 100.0, 140.0)
  tab.cancel_touch()
  expect place_shown(tab) == "330, 560"
}
