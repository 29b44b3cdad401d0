import ./aim { Aim }
import ./caves { Level, levels }
import ./model
import ./piece { pieces }
import ./referee { check_game }
import ./samples { hacked_about }

fn copy_of(index: Int, chosen: Piece = :lamp) -> Sketch {
  var sketch = Sketch("Copy", levels[index].plan)
  sketch.chosen = chosen
  sketch
}

test "a boulder moves whole, by the middle of its box, and an alcove stays one" {
  var sketch = copy_of(5, chosen: :boulder(0))
  expect sketch.chosen.place(sketch.plan) == (490, 565)
  sketch.apply(:move((500, 400)))
  expect sketch.plan.boulders == [[(430, 395), (490, 335), (570, 365), (560, 455), (470, 465)]]
  sketch.chosen = :turn(1)
  sketch.apply(:move((150, 220)))
  expect sketch.plan.wall[1] == :alcove(150, 220)
  sketch.apply(:toggle_alcove)
  expect sketch.plan.wall[1] == :corner(150, 220)
}

test "a boulder of odd width is at 1,440 less x in the mirror too" {
  plan = Plan { ..levels[0].plan, boulders: [[(500, 300), (541, 300), (520, 341)]] }
  expect Piece.boulder(0).place(plan) == (520, 320)
  expect Piece.boulder(0).place(plan.mirrored()) == (920, 320)
}

test "a new corner halves the side after the chosen one, or the next that has room" {
  var sketch = copy_of(0, chosen: :turn(14))
  sketch.apply(:add_corner)
  expect sketch.plan.wall[15] == :corner(130, 520) and sketch.chosen == :turn(15)
  sketch.apply(:move((110, 421)))
  sketch.apply(:add_corner)
  expect sketch.plan.wall[1] == :corner(150, 335) and sketch.chosen == :turn(1)
}

test "things can be added up to their limits, and removed again" {
  (cave, chosen, change, room, flaw) = each<(Int, Piece, Change, Int, Flaw)>(
    (0, :lamp, :add_corner, 25, :wall_corners),
    (0, :lamp, :add_boulder, 6, :boulders),
    (0, :lamp, :add_patch, 6, :patches),
    (5, :boulder(0), :add_corner, 3, :boulder_corners),
  )
  var sketch = copy_of(cave, chosen: chosen), added = List<Piece>()
  for _ in 0..room {
    sketch.apply(change)
    added.push(sketch.chosen)
  }

  var refusal: Refusal? = none
  sketch.apply(change) catch it { refusal = it }
  expect refusal == Refusal.unsound(flaw)
  for piece in added.reversed() {
    sketch.chosen = piece
    sketch.apply(:remove)
  }

  expect sketch.plan == levels[cave].plan
}

test "a cramped cave takes small boulders, until it has no open water" {
  plan = Plan {
    wall: [
      :corner(110, 108), :corner(150, 108), :alcove(200, 140), :corner(150, 172), :corner(110, 172),
    ],
    lamp: (215, 140),
    sling: (146, 140),
    richness: 0,
  }

  var sketch = Sketch("Cell", plan)

  // There's a nook on each side of the lamp.
  for _ in 0..2 { sketch.apply(:add_boulder) }
  expect sketch.apply(:add_boulder) fails Refusal.no_room_for_boulder
}

test "no change makes the workshop panic, or chooses a piece that isn't there" (
  steps: List<(u8, Change)>,
) {
  var sketch = copy_of(7)
  for (choice, change) in steps {
    sketch.chosen = pieces(sketch.plan)[Int(choice) % pieces(sketch.plan).size]
    sketch.apply(change) catch _ {}
    expect pieces(sketch.plan).has(sketch.chosen)
  }
}

test "games in caves that were edited at random keep the brief's rules, by a plain model" (
  seed: u16,
  aims: [Aim; 4],
) {
  set_time_limit(120s)
  plan = hacked_about(Int(seed))
  expect model.is_sound(Cave.as_played(plan))
  check_game(Level { name: "Hacked", tip: "", plan, solution: [] }, 0, aims)
}
