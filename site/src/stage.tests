import test_tabs { css, open_blank_tab, wait }
import ./player {
  aim_shown, cave, color_at, dud, first_light_winner, flick, open_game, progress_key, pull, shoot,
  status, tally,
}

with test_tabs

test "the sliders follow a pull, and nothing is shot until it's let go" {
  tab = open_game()
  pull(tab, 0.0, 120.0)
  expect aim_shown(tab) == ["90.0°", "50"] and tab.value("Power") == "50" and tally(tab)[1] == "0"
  tab.pointer_up()
  expect tally(tab)[1] == "1"
}

test "a pull that's brought back to its start shoots nothing, and the page says how to shoot" {
  tab = open_game()
  pull(tab, -100.0, 0.0)
  tab.point_at(cave, 603.0, 302.0)
  tab.pointer_up()
  expect tally(tab)[1] == "0" and aim_shown(tab) == ["30.0°", "40"]
  expect status(tab).starts_with("To shoot, drag away from your target")
}

test "a click skips the centuries, and doesn't spend a seed" {
  tab = open_game()
  flick(tab, dud)
  tab.click(cave)
  expect tally(tab) == ["0 of 1", "1", "600"] and status(tab).starts_with("The beam grew 1.7 m")
}

test "a second finger doesn't move the aim, and a canceled touch shoots nothing" {
  tab = open_blank_tab()
  tab.add_touch_screen()
  tab.resize(390, 800)
  tab.set_frame_rate(4)
  tab.visit("/")
  tab.finger_down(cave, 200.0, 100.0)
  tab.finger_move(cave, 135.0, 100.0)
  tab.finger_down(cave, 300.0, 50.0, finger: 2)
  tab.finger_move(cave, 300.0, 180.0, finger: 2)
  tab.finger_up(finger: 2)
  expect aim_shown(tab) == ["0.0°", "50"] and tally(tab)[1] == "0"
  tab.cancel_touch()
  expect aim_shown(tab) == ["30.0°", "40"] and tally(tab)[1] == "0"
}

test "the first cave names its parts until a seed is shot" {
  tab = open_game()
  expect tab.texts(css(".caption")) == ["Drag back anywhere, and let go", "Lamp", "Alcove"]
  flick(tab, dud)
  expect tab.count(css(".caption")) == 0
}

test "the cave and the controls fit on a phone, held either way" {
  (width, height) = each((360, 640), (740, 360))
  tab = open_game()
  tab.resize(width, height)
  picture = tab.bounding_box(cave)
  expect picture.width >= 360.0 and not tab.overflows_horizontally(css("html"))
  for box in tab.bounding_boxes(css("button, input, footer p")) {
    expect box.x + box.width <= F64(width) and box.y + box.height <= F64(height)
    expect not box.overlaps(picture)
  }
}

test "the preview's ghost rises from where the seed will land, along the beam to come" {
  set_time_limit(120s)
  tab = open_game()

  // The first aim lands at (1127, 665), and its beam grows up to (1082, 219).
  expect color_at(tab, 1112.0, 516.0).r > 70 and color_at(tab, 1142.0, 516.0).r < 45
  shoot(tab, ("30", "40"))
  tab.type("Angle", "180")
  expect color_at(tab, 1092.0, 318.0).r > 70
}

test "a dark beam is drawn cold, and a lit one warm" {
  set_time_limit(120s)
  tab = open_game()
  shoot(tab, dud)
  shoot(tab, first_light_winner)
  wait(1s)
  (dark, lit) = (color_at(tab, 330.0, 680.0), color_at(tab, 1100.0, 406.0))
  expect dark.b > dark.r + 20 and lit.r > lit.b and lit.r > 200
}

test "only the alcoves that are joined to the lamp are drawn lit" {
  set_time_limit(120s)
  tab = open_game()
  shots = `[{"notch":80,"power":48},{"notch":192,"power":20},{"notch":404,"power":60}]`
  saved = `{"cave":"Cave of Swords","shots":{"Cave of Swords":` + shots + "}}"
  tab.store(:local, progress_key, saved)
  tab.reload()
  wait(3s)
  expect tally(tab) == ["2 of 3", "3", "1,800"]

  // These are beside the relics in the top left, top right and bottom alcoves.
  colors = [(150.0, 200.0), (1270.0, 164.0), (640.0, 826.0)].map(((x, y)) => color_at(tab, x, y))
  expect colors.map(color => color.r + color.g + color.b > 180) == [true, true, false]
}

test "a new press drops a pull whose release was never heard" {
  tab = open_game()
  pull(tab, -100.0, 0.0)
  tab.fire_event(cave, "pointerdown")
  tab.pointer_up()
  expect tally(tab)[1] == "0" and aim_shown(tab) == ["30.0°", "40"]
}
