import ./samples { room }

test "water is inside the wall and its niches, and outside the boulders" {
  cave = Cave.as_played(room())
  wet = [(101, 101), (1299, 799), (1350, 450), (700, 200), (700, 160), (700, 240)]
  dry = [(99, 400), (1310, 300), (1365, 450), (640, 200), (700, 801), (1400, 100)]
  expect wet.all(cm => cave.is_water(point_at(cm)))
  expect not dry.any(cm => cave.is_water(point_at(cm)))
}

test "the rock faces join up, with no gap for a beam to grow through" {
  cave = Cave.as_played(room())
  expect cave.rock_faces.size == 4 + 8 + 4
  expect cave.rock_faces.all(face => {
    cave.rock_faces.count(next => next.corners[0] == face.corners[1]) == 1
  })

  expect cave.alcoves == [Point.cm(1300, 450)]
}

test "mineral is only in the water, and a patch sets its own richness" {
  recipe = Plan { ..room(100), patches: [Patch { x: 300, y: 620, radius: 120, richness: 10 }] }
  pockets = Cave.as_played(recipe).dissolve(recipe).pockets
  units = [(300, 620), (380, 620), (420, 620), (620, 180), (60, 60)].map(cm => {
    pockets.first_where(pocket => pocket.at == point_at(cm))?.units
  })

  expect units == [some(10), some(10), some(100), none, none]
}
