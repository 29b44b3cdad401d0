import ./caves { levels }
import ./samples { carved, high_lamp, two_shots }

test "a name has 1 to 30 characters, without the spaces around it" {
  expect name_from(" rzh \u{a0}") == "rzh" and name_from("💎".repeat(30)) is not none
  expect name_from(each<Text>("", " \u{3000}", "x".repeat(31))) is none
}

test "a solution lights every alcove with its last shot, and no sooner" {
  (dud, winner) = (two_shots[0], two_shots[1])
  expect is_solution(high_lamp, [winner]) and is_solution(high_lamp, [dud, winner])
  expect not is_solution(high_lamp, each<List<Aim>>([], [dud], [winner, dud], [dud, dud, winner]))
}

test "the first win sets the par, and only a shorter one replaces it" {
  var cave = carved("High Lamp", high_lamp, two_shots[..1])
  expect cave.solution == []
  as_long = [Aim { notch: 400, power: 20 }, two_shots[1]]
  expect is_solution(high_lamp, as_long)
  for (win, par) in [
    (two_shots, two_shots),
    (as_long.list(), two_shots),
    (two_shots[1..].list(), two_shots[1..].list()),
    (two_shots, two_shots[1..].list()),
  ] {
    cave.record_win(win)
    expect cave.solution == par
  }
}

test "a new name keeps the par, and a new layout doesn't" {
  var cave = carved("High Lamp", high_lamp, two_shots)
  cave.rename("Attic")
  cave.reshape(carved("Other", high_lamp, []))
  expect cave == carved("Attic", high_lamp, two_shots)
  cave.reshape(carved("Other", levels[0].plan, []))
  expect cave.name == "Attic" and cave.plan == levels[0].plan
  expect cave.solution == [] and cave.edition == 1
}

expect Carving.draft("In rock", Plan { ..high_lamp, lamp: (100, 100) }) is none
