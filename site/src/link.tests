import ./caves { levels }
import ./samples { carved, high_lamp, link_a, two_shots }

const sample = Parcel { name: "High Lamp", plan: high_lamp, shots: two_shots }

test "a link brings the name, the layout and the par shots, as a cave that can't be changed" {
  level = levels[each(0, 7)]
  var cave = read(write(carved("50% #1 & <b>é💎", level.plan, level.solution)))
  cave.rename("Mine")
  cave.reshape(carved("Mine", high_lamp, []), 1)
  expect cave.name == "50% #1 & <b>é💎"
    and cave.plan == level.plan
    and cave.solution == level.solution
}

test "a received cave's par doesn't change" {
  var cave = read(wrapped(sample))
  cave.record_win(two_shots[1..])
  expect cave.solution == two_shots
}

test "a link that's cut short anywhere, or has any letter changed, is damaged" {
  link = wrapped(Parcel { ..sample, plan: each(high_lamp, high_lamp.mirrored()) })
  for at in 0..link.size {
    other = if link[at] == 'a' { "b" } else { "a" }
    expect read(link[..at]) fails BadLink.damaged
    expect read("{link[..at]}{other}{link[at + 1..]}") fails BadLink.damaged
  }
}

test "a link that's whole is still refused for its name, its layout or its shots" {
  (dud, winner) = (two_shots[0], two_shots[1])
  expect read(wrapped(Parcel { ..sample, name: "x".repeat(31) })) fails BadLink.damaged
  expect read(wrapped(Parcel {
    ..sample,
    plan: Plan { ..high_lamp, lamp: (100, 100) },
  })) fails BadLink.unsound(:lamp_in_wall)

  shots = each<List<Aim>>([], [dud], [winner, winner], [dud, dud, winner], List.filled(999, dud))
  expect read(wrapped(Parcel { ..sample, shots })) fails BadLink.not_won
}

test "no link makes the reader panic" (parcel: Parcel, shots: List<Aim>, text: Text) {
  for link in [wrapped(parcel), wrapped(Parcel { ..sample, shots }), text] {
    _ = read(link) catch _ { continue }
  }
}

test "a link that has already been sent still opens" {
  expect read(link_a) == Carving.received("High Lamp", high_lamp, two_shots)
}

test "a mirror image's link says that it's one, and the checksum covers that" {
  (plan, shots) = (levels[3].plan.mirrored(), levels[3].solution)
  link = write(carved("Thin", plan, shots))
  expect read(link) == Carving.received("Thin", plan, shots)
  expect read(link[mirror_mark.size..]) fails BadLink.damaged
  expect read("{mirror_mark}{link_a}") fails BadLink.damaged
}
