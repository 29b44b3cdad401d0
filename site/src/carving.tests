import ./caves { levels }
import ./samples { carved, high_lamp, two_shots }

test "a name has 1 to 30 characters, without the spaces around it" {
  expect name_from(" rzh \u{a0}") == "rzh" and name_from("💎".repeat(30)) is not none
  expect name_from(each<Text>("", " \u{3000}", "x".repeat(31))) is none
}

test "a solution lights every alcove with its last shot, and no sooner" {
  (dud, winner) = (two_shots[0], two_shots[1])
  expect is_solution(high_lamp, [winner]) and is_solution(high_lamp, [dud, winner])
  expect not is_solution(high_lamp, each<List<Aim>>([], [dud], [winner, dud], [dud, dud, winner]))
}

test "the first win sets the par, and only a shorter one replaces it" {
  var cave = carved("High Lamp", high_lamp, two_shots[..1])
  expect cave.solution == []
  as_long = [Aim { notch: 400, power: 20 }, two_shots[1]]
  expect is_solution(high_lamp, as_long)
  for (win, par) in [
    (two_shots, two_shots),
    (as_long.list(), two_shots),
    (two_shots[1..].list(), two_shots[1..].list()),
    (two_shots, two_shots[1..].list()),
  ] {
    cave.record_win(win)
    expect cave.solution == par
  }
}

test "a new name keeps the par, and a new layout doesn't" {
  var cave = carved("High Lamp", high_lamp, two_shots)
  cave.rename("Attic")
  cave.reshape(carved("Other", high_lamp, []), 1)
  expect cave == carved("Attic", high_lamp, two_shots)
  cave.reshape(carved("Other", levels[0].plan, []), 1)
  expect cave.name == "Attic" and cave.plan == levels[0].plan
  expect cave.solution == [] and cave.edition == 1
}

test "a mirror image's name is cut to 30 characters, less any spaces at the end" {
  expect mirror_name("First Light") == "Mirror of First Light"
  expect mirror_name("Mirror of First Light") == "Mirror of Mirror of First Ligh"
  expect mirror_name("💎".repeat(30)) == "Mirror of {"💎".repeat(20)}"
  expect mirror_name("Eighteen long word \u{a0}and more") == "Mirror of Eighteen long word"
}

test "the mirror image of each of the eight has its par, and is its maker's" {
  level = levels[each(0..levels.size)]
  image = Carving.mirror_of(level.name, level.plan, level.solution) else panic("it's sound")
  expect image.plan == level.plan.mirrored() and image.solution == level.solution
  expect not image.is_received
}

expect Carving.mirror_of("Draft", high_lamp, [])
  == carved("Mirror of Draft", high_lamp.mirrored(), [])

expect Carving.mirror_of("Far", Plan { ..high_lamp, lamp: (-Int.max_value(), 100) }, []) is none
expect Carving.draft("In rock", Plan { ..high_lamp, lamp: (100, 100) }) is none
