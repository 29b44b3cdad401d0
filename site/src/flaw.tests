import random
import ./caves { levels }
import ./model
import ./plan { Patch, Turn }
import ./samples { room }

test "each of the eight is sound" { expect flaw_in(levels[each(0..levels.size)].plan) is none }

fn first_light_with(index: Int, turn: Turn) -> Plan {
  var plan = levels[0].plan
  plan.wall[index] = turn
  plan
}

test "the lamp has to be in water, and a centimeter from the ring is enough" {
  (cave, lamp, flaw) = each(
    (0, (100, 100), some(Flaw.lamp_in_wall)),
    (0, (394, 560), some(Flaw.lamp_meets_ring)),
    (0, (330, 560), some(Flaw.lamp_meets_ring)),
    (0, (395, 560), none),
    (4, (740, 450), some(Flaw.lamp_in_boulder)),
  )
  expect flaw_in(Plan { ..levels[cave].plan, lamp }) == flaw
}

test "the wall can't cross itself, leave the picture by a niche, or lose its only alcove" {
  expect flaw_in(first_light_with(4, :corner(640, 850))) == :wall_crosses
  expect flaw_in(first_light_with(4, :corner(560, 130))) == :wall_crosses
  expect flaw_in(first_light_with(8, :alcove(1400, 470))) == :rock_outside
  expect flaw_in(first_light_with(8, :corner(1270, 470))) == :alcoves
  expect flaw_in(first_light_with(8, :alcove(1380, 470))) is none
  expect flaw_in(first_light_with(2, :corner(370, 0))) is none
  expect flaw_in(first_light_with(2, :corner(370, -1))) == :rock_outside
}

fn square(x: Int, y: Int, side: Int) -> List<(Int, Int)> {
  [(x, y), (x + side, y), (x + side, y + side), (x, y + side)]
}

test "a boulder is clear of everything else, whichever of the two is the larger" {
  (boulder, flaw) = each<(List<(Int, Int)>, Flaw?)>(
    (square(101, 101, 50), none),
    (square(100, 200, 50), :boulder_in_wall),
    (square(10, 10, 50), :boulder_in_wall),
    (square(680, 240, 50), :boulders_meet),
    (square(620, 180, 10), :boulders_meet),
    (square(590, 150, 100), :boulders_meet),
    (square(695, 445, 10), :lamp_in_boulder),
    (square(600, 350, 200), :lamp_in_boulder),
    (square(330, 280, 50), :ring_in_boulder),
    (square(331, 280, 50), none),
    (square(1290, 440, 20), :alcove_in_rock),
    (square(1280, 440, 20), :alcove_in_rock),
    ([(200, 600), (300, 700), (300, 600), (200, 700)], :boulder_crosses),
    ([(200, 600), (300, 600), (250, 600)], :boulder_crosses),
    ([(200, 600), (300, 600), (250, 600), (250, 700)], :boulder_crosses),
    ([(200, 600), (250, 600), (300, 600), (250, 700)], none),
    // This one is a V, with the lamp in its mouth.
    ([(600, 400), (700, 600), (800, 400), (700, 650)], none),
  )
  expect flaw_in(Plan { ..room(100), boulders: room().boulders + [boulder] }) == flaw
}

// A room whose top wall has some corners along it, and whose floor has all but one of its alcoves.
fn counted(corners: Int = 5, alcoves: Int = 1, boulders: Int = 0, patches: Int = 0) -> Plan {
  Plan {
    ..room(250),
    wall: List.filled_by(corners - alcoves - 3, i => Turn.corner(100 + 20 * i, 100))
      + room().wall[1..4]
      + List.filled_by(alcoves - 1, i => Turn.alcove(1150 - 150 * i, 800))
      + [room().wall[4]],
    boulders: List.filled_by(boulders, i => square(200 + 100 * i, 600, 50)),
    patches: List.filled(patches, Patch { x: 1440, y: 900, radius: 400, richness: 250 }),
  }
}

test "each count may reach its limit, and not pass it" {
  expect flaw_in(counted(corners: 40, alcoves: 6, boulders: 6, patches: 6)) is none
  expect flaw_in(counted(corners: 41)) == :wall_corners
  expect flaw_in(counted(corners: 20, alcoves: 7)) == :alcoves
  expect flaw_in(counted(boulders: 7)) == :boulders
  expect flaw_in(counted(patches: 7)) == :patches
  expect flaw_in(room(251)) == :richness
  for (corners, flaw) in [
    (2, some(Flaw.boulder_corners)),
    (3, none),
    (8, none),
    (9, :boulder_corners),
  ] {
    boulder = List.filled_by(corners, i => (200 + 10 * i, 600 + i * i))
    expect flaw_in(Plan { ..counted(), boulders: [boulder] }) == flaw
  }

  for (x, radius, richness, flaw) in [
    (0, 40, 0, none), (-1, 40, 0, some(Flaw.patch_outside)), (1441, 40, 0, :patch_outside),
    (0, 39, 0, :radius), (0, 401, 0, :radius), (0, 40, 251, :richness),
  ] {
    expect flaw_in(Plan { ..counted(), patches: [Patch { x, y: 0, radius, richness }] }) == flaw
  }
}

test "three corners make a wall, unless it runs backward and leaves its alcove in rock" {
  wall: List<Turn> = [:corner(100, 100), :alcove(1300, 450), :corner(100, 800)]
  expect flaw_in(Plan { ..counted(), wall }) is none
  expect flaw_in(Plan { ..counted(), wall: wall.reversed() }) == :alcove_in_rock
  expect flaw_in(Plan { ..counted(), wall: wall[..2] }) == :wall_corners
}

test "no numbers make the check panic" (place: (Int, Int), plan: Plan) {
  _ = flaw_in(plan)
  _ = flaw_in(Plan { ..counted(), lamp: place })
  _ = flaw_in(Plan { ..counted(), sling: place })
  _ = flaw_in(Plan { ..counted(), boulders: [[(200, 600), (300, 600), place]] })
  _ = flaw_in(first_light_with(8, :alcove(place.0, place.1)))
}

// The places are on a coarse grid, so that things often just touch or lie in a line.
test "a plan is refused exactly when a plain model finds it unsound" {
  set_time_limit(120s)
  index = each(0..levels.size)
  var dice = random.new(u64(index)), plan = levels[index].plan, taken = 0
  for _ in 0..600 {
    var next = copy plan
    (x, y) = (50 * dice.below(30), 50 * dice.below(19))
    match dice.below(6) {
      0 => next.lamp = (x + 14, y)
      1 => next.sling = (x, y + 20)
      2 => next.wall[dice.below(plan.wall.size)] = :corner(x, y)
      3 => next.wall[dice.below(plan.wall.size)] = :alcove(x, y)
      else => {
        next.boulders.insert(0, List.filled_by(3 + dice.below(3), _ => {
          (x + 50 * dice.below(4), y + 50 * dice.below(4))
        }))

        next.boulders.truncate(4)
      }
    }

    is_sound = model.is_sound(Cave.as_played(next))
    expect (next, flaw_in(next) is none) == (next, is_sound)
    if is_sound {
      plan = next
      taken += 1
    }
  }

  expect taken > 30
}
