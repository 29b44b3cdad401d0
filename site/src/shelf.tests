import ./caves { levels }
import ./listing { Listing, shelved }
import ./plan { Plan }
import ./samples { carved, high_lamp, two_shots }

// `middle` is the cave that the tests damage.
fn three_caves(middle: Carving? = carved("High Lamp", high_lamp, two_shots)) -> Shelf {
  var shelf = Shelf {}
  shelf.put("c", carved("Oldest", levels[0].plan, levels[0].solution))
  if middle is some(carving) { shelf.put("a", carving) }
  shelf.put("b", carved("Newest", levels[7].plan, []))
  shelf
}

fn read_damaged(part: Str, damage: Str) -> List<Listing> {
  text = json.encode(three_caves())
  expect text.contains(part)
  shelved(Shelf.read(text.replace(part, damage)) else panic("it's JSON"))
}

test "a shelf reads back as it was written, in order" {
  shelf = Shelf.read(json.encode(three_caves()))
  expect shelf == three_caves() and shelf?.caves.keys() == ["c", "a", "b"]
  expect shelf?.get("a") == carved("High Lamp", high_lamp, two_shots)
}

test "a mirror image is still one when it's read back, even from a damaged save" {
  shelf = three_caves(middle: carved("Thin", levels[3].plan.mirrored(), levels[3].solution))
  text = json.encode(shelf).replace(`"rewrites":0`, each(`"rewrites":0`, `"rewrites":-1`))
  expect Shelf.read(text) == shelf and shelf.get("a")?.solution == levels[3].solution
}

test "a shelf that was saved before there were mirror images reads as it did" {
  expect read_damaged(`,"is_mirrored":false`, "") == shelved(three_caves())
}

test "a layout that's damaged or unsound loses only its own cave" {
  damage = each("[100,100]", "[900]", "null", "[9000000000000000000,300]")
  expect read_damaged("[900,300]", damage) == shelved(three_caves(middle: none))
}

test "par shots that are damaged, or don't win, leave a draft" {
  damage = each(`"notch":300`, `"notch":9999`, `"notch":null`)
  expect read_damaged(`"notch":26`, damage)
    == shelved(three_caves(middle: carved("High Lamp", high_lamp, [])))
}

test "a damaged name loses nothing else" {
  damage = each("7", `""`, `"0123456789012345678901234567890"`)
  expect read_damaged(`"High Lamp"`, damage)
    == shelved(three_caves(middle: carved("Unnamed cave", high_lamp, two_shots)))
}

expect Shelf.read("[") is none and Shelf.read(`{"caves":7}`) is none

fn reshaped(take cave: Carving, richness: Size) -> Carving {
  cave.reshape(carved("Any", Plan { ..high_lamp, richness }, []), 1)
  cave
}

test "two tabs' changes to one cave are put together, and a deletion loses no edit" {
  (draft, renamed) = (carved("Mine", high_lamp, []), carved("Attic", high_lamp, []))
  (par_two, par_one) =
    (carved("Mine", high_lamp, two_shots), carved("Mine", high_lamp, two_shots[1..]))
  (ours, theirs, kept) = each<(Carving?, Carving?, Carving?)>(
    (renamed, par_two, carved("Attic", high_lamp, two_shots)),
    (par_two, renamed, carved("Attic", high_lamp, two_shots)),
    (renamed, carved("Loft", high_lamp, []), renamed),
    (par_one, par_two, par_one),
    (par_two, par_one, par_one),
    (renamed, reshaped(draft, 171), reshaped(renamed, 171)),
    (reshaped(draft, 171), renamed, reshaped(renamed, 171)),
    (reshaped(draft, 171), par_two, reshaped(draft, 171)),
    (par_two, reshaped(draft, 171), reshaped(draft, 171)),
    (reshaped(draft, 171), reshaped(draft, 172), reshaped(draft, 171)),
    (none, renamed, renamed),
    (none, par_two, par_two),
    (renamed, none, renamed),
    (reshaped(draft, 171), none, reshaped(draft, 171)),
    (par_two, none, none),
  )

  merged =
    Shelf.merged(three_caves(middle: draft), three_caves(middle: ours), three_caves(middle: theirs))
  expect merged == three_caves(middle: kept)
}
