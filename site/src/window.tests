import random
import test_tabs { BoundingBox, BrowserTab, css, wait }
import ./carving { Name }
import ./player {
  aim_shown, carve_copy, cave, cave_name, dud, edit_cave, go_to, go_to_own, high_lamp_winner,
  move_piece, open_game, progress_key, shelve, shoot, tally,
}
import ./samples { carved, high_lamp, link_a, two_shots }

with test_tabs

test "in a window that's zoomed in, the cave is wide enough, and hints lead through it" {
  set_time_limit(120s)
  (width, height) = each((320, 256), (427, 267), (320, 340))
  tab = open_game()
  tab.resize(width, height)
  expect tab.bounding_box(cave).width >= 280.0 and not tab.overflows_horizontally(css("html"))
  tab.click("Hint")
  tab.click("Flick")
  wait(6s)
  expect tally(tab) == ["1 of 1", "1", "600"]
  tab.click("Next cave")
  expect cave_name(tab) == "The Two Chapels"
}

test "in a window that has room, the cave is as large as fits" {
  tab = open_game()
  for (width, height, expected) in [
    (1280, 800, 1042.0), (844, 390, 572.0), (390, 800, 390.0), (552, 256, 280.0), (320, 480, 304.0),
  ] {
    tab.resize(width, height)
    expect tab.bounding_box(cave).width.floor() == expected
  }
}

// The first screen, with its captions, then the longest report, and then a victory bar.
const saves: List<Text> = [
  `{}`,
  `{"cave":"Lean Years","shots":{"Lean Years":[{"notch":413,"power":81},{"notch":199,"power":67},`
    + `{"notch":486,"power":85},{"notch":254,"power":57},{"notch":57,"power":19}]}}`,
  `{"cave":"The Two Chapels",`
    + `"shots":{"The Two Chapels":[{"notch":608,"power":96},{"notch":0,"power":44}]}}`,
]

// Where the words and the controls are.
fn occupied(tab: BrowserTab) -> List<BoundingBox> {
  tab.bounding_boxes(css("h1, h2, dt, dd, button, label, .victory b, .caption, .turn-phone"))
    + [tab.bounding_box(css("footer p"))]
}

test "in any window from 320 by 256, the cave is 280 px wide or more, and nothing covers a word" {
  set_time_limit(180s)
  tab = open_game()
  tab.store(:local, progress_key, saves[each(0..saves.size)][..])
  tab.reload()

  // The first sizes are on each side of where the layout changes.
  var dice = random.new(1), sizes = List<(Int, Int)>()
  for width in [320, 359, 360, 479, 480, 551, 552, 895, 896] {
    for height in [256, 340, 450, 479, 480] { sizes.push((width, height)) }
  }

  // These once clipped a caption, or the tally's figures.
  sizes.extend([(568, 320), (320, 568), (360, 500)])
  for _ in 0..40 { sizes.push((320 + dice.below(300), 256 + dice.below(300))) }
  for (width, height) in sizes {
    tab.resize(width, height)
    (size, picture) = ("{width} by {height}", tab.bounding_box(cave))
    expect (size, picture.width >= 280.0) == (size, true)
    expect (picture.width / 1.6 - picture.height).abs() < 0.1
    expect (size, tab.overflows_horizontally(css("html"))) == (size, false)
    boxes = occupied(tab)
    for i, box in boxes {
      expect (size, box, boxes[..i].first_where(other => other.overlaps(box))) == (size, box, none)
    }

    expect (size, tab.bounding_boxes(css("dd")).any(box => box.overlaps(picture))) == (size, false)

    // The page can't be scrolled up past its top, or sideways.
    for box in tab.bounding_boxes(css("button, input, .caption")) {
      expect box.x >= 0.0 and box.y >= 0.0 and box.x + box.width <= F64(width)
    }
  }
}

fn scroll_down(tab: BrowserTab, pixels: F64) {
  tab.scroll_by(css("header"), 0.0, pixels)
  wait(500ms)
}

fn cave_top(tab: BrowserTab) -> F64 { tab.bounding_box(cave).y }

test "a drag aims as it should when the page is scrolled" {
  tab = open_game()
  tab.resize(320, 256)
  scroll_down(tab, cave_top(tab))
  expect tab.bounding_box(css("header")).y < -100.0
  tab.point_at(cave, 200.0, 40.0)
  tab.pointer_down()
  tab.point_at(cave, 161.0, 92.0)
  expect cave_top(tab).abs() < 1.0 and aim_shown(tab) == ["53.0°", "50"]
  tab.pointer_up()
  expect tally(tab)[1] == "1"
}

test "keys play without scrolling, wherever the focus is and the page has been scrolled to" {
  set_time_limit(180s)
  tab = open_game()
  tab.resize(320, 256)
  scroll_down(tab, each(0.0, 100.0, 1000.0))
  start = cave_top(tab)
  for key in ["down", "up", "left", "right", "shift+down", "space", "space", "z", "h"] {
    tab.press(key)
    wait(250ms)
    expect (key, cave_top(tab)) == (key, start)
  }

  expect aim_shown(tab) == ["10.0°", "56"]
  for (control, key) in [
    ("Caves", "down"), ("Hint", "up"), ("Power", "down"), ("Flick", "space"), ("Undo", "space"),
    ("Angle", "space"), ("Start over", "space"), ("Hint", "space"), ("Angle", "space"),
    ("Mute", "left"),
  ] {
    tab.focus(control)
    before = cave_top(tab)
    tab.press(key)
    wait(250ms)
    expect (control, key, cave_top(tab)) == (control, key, before)
  }

  tab.press("space")
  tab.focus("Next cave")
  before = cave_top(tab)
  tab.press("space")
  expect before < 0.0 and cave_name(tab) == "The Two Chapels"

  // This name takes two lines, which the browser makes up for to the nearest pixel.
  expect (cave_top(tab) - before).abs() <= 0.5
}

test "each dialog fits the smallest window, and can be used there" {
  set_time_limit(120s)
  tab = open_game()
  tab.resize(320, 256)
  for dialog in ["How to play", "Caves"] {
    tab.click(dialog)
    wait(500ms)
    box = tab.bounding_box(css("dialog"))
    expect box.x >= 0.0 and box.y >= 0.0 and box.x + box.width <= 320.0
    expect box.y + box.height <= 256.0 and not tab.overflows_horizontally(css("dialog"))
    tab.click("Close")
  }

  go_to(tab, "Hall of Giants")
  expect cave_name(tab) == "Hall of Giants"
}

test "in the smallest window, a cave can be carved, won and shared by the pointer and typing" {
  set_time_limit(180s)
  tab = open_game()
  tab.resize(320, 256)
  carve_copy(tab)
  tab.type("Name", "High Lamp")
  move_piece(tab, "Lamp at 900, 400", 100, 100)

  // The sentence is brought into view.
  sentence = tab.bounding_box(css(".refused"))
  expect sentence.y > -1.0 and sentence.y + sentence.height < 257.0
  move_piece(tab, "Lamp at 900, 400", 900, 300)
  tab.click("Save")
  shoot(tab, dud)
  shoot(tab, high_lamp_winner)
  tab.click("Share")
  expect tab.value("Link").ends_with(link_a)
}

const widest_name: Name = "WWWWWWWWWWWWWWWWWWWWWWWWWWWWWW"

test "the workshop, and a cave with the widest name, fit any window from 320 by 256" {
  set_time_limit(180s)
  tab = open_game()
  shelve(tab, [carved(widest_name, high_lamp, two_shots)])
  go_to_own(tab, 1)
  shoot(tab, high_lamp_winner)
  is_editing = each(false, true)
  if is_editing {
    edit_cave(tab, widest_name)
    tab.click("Add patch")
    tab.type("Y", "901")
    tab.click("Place")
  }

  for width in [320, 360, 480, 552, 615, 616, 895, 896, 1280] {
    for height in [256, 340, 479, 480, 800] {
      tab.resize(width, height)
      (size, picture) = ("{width} by {height}", tab.bounding_box(cave))
      expect (size, picture.width >= 280.0) == (size, true)
      expect (picture.width / 1.6 - picture.height).abs() < 0.1
      expect (size, tab.overflows_horizontally(css("html, aside"))) == (size, false)
      boxes = tab.bounding_boxes(css("h1, h2, dt, dd, button, label, p, small, .victory b, canvas"))
      for i, box in boxes {
        expect (size, box, boxes[..i].first_where(it => it.overlaps(box))) == (size, box, none)
        expect box.x >= 0.0 and box.x + box.width <= F64(width)
      }
    }
  }
}

test "the list, the link and the question before a deletion fit the smallest window" {
  set_time_limit(120s)
  tab = open_game()
  shelve(tab, [carved(widest_name, high_lamp, two_shots)])
  tab.resize(320, 256)
  for button in ["Caves", each("Share {widest_name}", "Delete {widest_name}")] {
    tab.click(button)
    wait(500ms)
    expect not tab.overflows_horizontally(css("dialog"))
    for box in tab.bounding_boxes(css("dialog")) {
      expect box.x >= 0.0 and box.y >= 0.0
      expect box.x + box.width <= 320.0 and box.y + box.height <= 256.0
    }
  }
}
