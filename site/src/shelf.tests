import ./caves { levels }
import ./samples { carved, high_lamp, two_shots }

fn three_caves(middle: Carving = carved("High Lamp", high_lamp, two_shots)) -> Shelf {
  var shelf = Shelf {}
  shelf.caves["c"] = carved("Oldest", levels[0].plan, levels[0].solution)
  shelf.caves["a"] = middle
  shelf.caves["b"] = carved("Newest", levels[7].plan, [])
  shelf
}

fn read_damaged(part: Str, damage: Str) -> Shelf {
  text = json.encode(three_caves())
  expect text.contains(part)
  Shelf.read(text.replace(part, damage)) else panic("it's JSON")
}

test "a shelf reads back as it was written, in order" {
  shelf = Shelf.read(json.encode(three_caves()))
  expect shelf == three_caves() and shelf?.caves.keys() == ["c", "a", "b"]
}

test "a layout that's damaged or unsound loses only its own cave" {
  damage = each("[100,100]", "[900]", "null", "[9000000000000000000,300]")
  var expected = three_caves()
  _ = expected.caves.swap_remove("a")
  expect read_damaged("[900,300]", damage) == expected
}

test "par shots that are damaged, or don't win, leave a draft" {
  damage = each(`"notch":300`, `"notch":9999`, `"notch":null`)
  expect read_damaged(`"notch":26`, damage)
    == three_caves(middle: carved("High Lamp", high_lamp, []))
}

test "a damaged name loses nothing else" {
  damage = each("7", `""`, `"0123456789012345678901234567890"`)
  expect read_damaged(`"High Lamp"`, damage)
    == three_caves(middle: carved("Unnamed cave", high_lamp, two_shots))
}

expect Shelf.read("[") is none and Shelf.read(`{"caves":7}`) is none
