// Mirror images, as the page plays and shows them.
import test_tabs { BrowserTab, wait }
import ./caves { levels }
import ./player {
  aim_shown, cave, color_at, edit_cave, go_to_own, move_piece, open_game, place_shown, pull, shelve,
  shoot, tally,
}
import ./samples { carved }

with test_tabs

fn open_mirror_image(index: Int) -> BrowserTab {
  tab = open_game()
  shelve(tab, [carved("Image", levels[index].plan.mirrored(), levels[index].solution)])
  go_to_own(tab, 1)
  tab
}

test "a mirror image is drawn turned round, with its beams, at any size" {
  set_time_limit(120s)
  tab = open_mirror_image(0)
  expect color_at(tab, 540.0, 400.0).r > 240 and color_at(tab, 900.0, 400.0).r < 100
  shoot(tab, ("170", "56"))
  wait(2s)
  tab.resize(720, 900)
  expect color_at(tab, 540.0, 400.0).r > 240
  expect color_at(tab, 320.0, 462.0).r > 200 and color_at(tab, 1120.0, 462.0).r < 100
}

test "in a mirror image, a seed goes the way that the sling and its path are shown" {
  set_time_limit(120s)
  tab = open_mirror_image(0)
  expect aim_shown(tab) == ["30.0°", "40"]
  tab.press("left")
  expect aim_shown(tab) == ["32.0°", "40"]

  // The sling is at 1110, 560, and its seed is drawn back 55 cm to the right.
  expect color_at(tab, 1165.0, 560.0).b < 240 and color_at(tab, 135.0, 516.0).r < 200
  pull(tab, 240.0, 0.0)
  expect aim_shown(tab) == ["180.0°", "100"]
  expect color_at(tab, 1165.0, 560.0).b > 240
  tab.press("escape")
  tab.pointer_up()

  // The path ends in a glow, which is in the alcove.
  tab.click("Hint")
  expect aim_shown(tab) == ["170.0°", "56"] and color_at(tab, 135.0, 516.0).r > 200
  shoot(tab, ("165", "30"))
  tab.click("Hint")
  tab.type("Angle", "90")
  tab.click("Undo")
  expect aim_shown(tab) == ["165.0°", "30"]
}

test "a mirror image is drawn and edited as it's shown, and stays that way round" {
  set_time_limit(120s)
  tab = open_mirror_image(0)
  edit_cave(tab, "Image")
  expect color_at(tab, 555.0, 400.0).r > 240
  move_piece(tab, "Lamp at 540, 400", 540, 300)
  expect color_at(tab, 555.0, 300.0).r > 240
  tab.click("Save")
  expect color_at(tab, 540.0, 300.0).r > 240
  shoot(tab, ("167", "54"))
  expect tally(tab) == ["1 of 1", "1", "600"]
}
