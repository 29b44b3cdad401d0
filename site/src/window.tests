import test_tabs { BrowserTab, css, wait }
import ./player { cave, cave_name, open_game, tally }

with test_tabs

test "in a window that's zoomed in, the cave is wide enough, and hints lead through it" {
  set_time_limit(120s)
  (width, height) = each((320, 256), (427, 267), (320, 340))
  tab = open_game()
  tab.resize(width, height)
  expect tab.bounding_box(cave).width >= 280.0 and not tab.overflows_horizontally(css("html"))
  tab.click("Hint")
  tab.click("Flick")
  wait(6s)
  expect tally(tab) == ["1 of 1", "1", "600"]
  tab.click("Next cave")
  expect cave_name(tab) == "The Two Chapels"
}

test "in a window that has room, the cave is as large as fits" {
  tab = open_game()
  for (width, height, expected) in [
    (1280, 800, 1042.0), (844, 390, 572.0), (390, 800, 390.0), (552, 256, 280.0), (320, 480, 304.0),
  ] {
    tab.resize(width, height)
    expect tab.bounding_box(cave).width.floor() == expected
  }
}
