// A cave in the workshop, and the edits that can be made to it. Every place here is as shown.
import ./cave { Cave }
import ./flaw { Flaw, flaw_in, is_in_bounds, is_sound }
import ./piece { Piece }
import ./plan { Patch, Plan }
import ./point { Point, grains_per_cm }

// The numbers are as they were typed, and may be anything.
pub type Change =
  | move(to: (Int, Int))
  | set_patch(at: (Int, Int), radius: Int, richness: Int)
  | set_richness(Int)
  | toggle_alcove
  | remove
  | add_corner
  | add_boulder
  | add_patch

// Why a change wasn't made.
pub type Refusal = unsound(Flaw) | no_room_for_boulder

pub fn Refusal.sentence(self) -> Str {
  match self {
    :unsound(flaw) => flaw.sentence
    :no_room_for_boulder => "There's no open water for another boulder."
  }
}

// A change is made to the piece that's chosen. The name is only checked when it's saved.
pub type Sketch { pub name: Text, pub readonly plan: Plan, pub chosen: Piece = :lamp }
  claim is_sound(@plan)

pub fn Sketch.new(name: Str, plan: Plan) -> Sketch fails Flaw {
  if flaw_in(plan) is some(flaw) { fail flaw }
  Sketch { name, plan }
}

pub fn Sketch.apply(edit self, change: Change) fails Refusal {
  claim if fails { self == old self } else { @name == old @name }

  (plan, chosen) = proposal(@plan, @chosen, change)
  if flaw_in(plan) is some(flaw) { fail Refusal.unsound(flaw) }
  @plan = plan
  @chosen = chosen
}

// The plan that a change asks for, sound or not, and the piece to choose in it. A change that
// doesn't suit the chosen piece does nothing.
fn proposal(take plan: Plan, chosen: Piece, change: Change) -> (Plan, Piece) {
  match change {
    // A boulder's corners are worked out from its place, which could overflow.
    :move(to) if chosen is :boulder(_) and not is_in_bounds(to) =>
      fail Refusal.unsound(:rock_outside)
    :move(to) => plan = chosen.moved(plan, to)
    :set_patch((x, y), radius, richness) => if chosen is :patch(index) {
      plan.patches[index] = Patch { x, y, radius, richness: units(richness) }
    }
    :set_richness(richness) => plan.richness = units(richness)
    :toggle_alcove => if chosen is :turn(index) {
      plan.wall[index] = match plan.wall[index] {
        :corner(x, y) => :alcove(x, y)
        :alcove(x, y) => :corner(x, y)
      }
    }
    :remove => return without(plan, chosen)
    :add_corner => return with_corner(plan, chosen)
    :add_boulder => return with_boulder(plan)
    :add_patch => {
      // It's unlike the water around it, and beside the last, so that it can be seen.
      richness = if plan.richness < 85 { 170 } else { 0 }
      plan.patches.push(Patch { x: 600 + 60 * plan.patches.size, y: 450, radius: 150, richness })
      last = plan.patches.size - 1
      return (plan, :patch(last))
    }
  }

  (plan, chosen)
}

fn units(richness: Int) -> Size { Size.of(richness) else fail Refusal.unsound(:richness) }

fn without(take plan: Plan, chosen: Piece) -> (Plan, Piece) {
  var next = Piece.lamp
  match chosen {
    :lamp | :sling => next = chosen
    :turn(index) => {
      _ = plan.wall.remove(index)
      next = :turn(max(index - 1, 0))
    }
    :corner(boulder, index) => {
      _ = plan.boulders[boulder].remove(index)
      next = :corner(boulder, max(index - 1, 0))
    }
    :boulder(index) => _ = plan.boulders.remove(index)
    :patch(index) => _ = plan.patches.remove(index)
  }

  (plan, next)
}

// The corner goes halfway along the side after the chosen one, or the next side that has room.
// It's the wall's, unless a boulder is chosen.
fn with_corner(plan: Plan, chosen: Piece) -> (Plan, Piece) {
  (boulder, first): (Int?, Int) = match chosen {
    :corner(boulder, index) => (boulder, index)
    :boulder(boulder) => (boulder, 0)
    :turn(index) => (none, index)
    else => (none, 0)
  }

  sides = if boulder is some(index) { plan.boulders[index].size } else { plan.wall.size }
  tries = List.filled_by(sides, step => with_side_halved(plan, boulder, (first + step) % sides))
  tries.first_where(it => flaw_in(it.0) is none) else tries[0]
}

fn with_side_halved(take plan: Plan, boulder: Int?, side: Int) -> (Plan, Piece) {
  index = boulder else {
    (x, y) = halfway(plan.wall.map(turn => turn.place()), side)
    plan.wall.insert(side + 1, :corner(x, y))
    return (plan, :turn(side + 1))
  }

  corner = halfway(plan.boulders[index], side)
  plan.boulders[index].insert(side + 1, corner)
  (plan, :corner(index, side + 1))
}

fn halfway(corners: [(Int, Int)], side: Int) -> (Int, Int) {
  (from, to) = (corners[side], corners[(side + 1) % corners.size])
  ((from.0 + to.0) / 2, (from.1 + to.1) / 2)
}

// The boulder goes in the open water that's nearest the middle. It's smaller if room is short.
fn with_boulder(plan: Plan) -> (Plan, Piece) {
  cave = Cave.as_shown(plan)
  places = List
    .filled_by(72 * 45, i => (10 + 20 * (i % 72), 10 + 20 * (i / 72)))
    .sorted_by(((x, y)) => (x - 720).pow(2) + (y - 450).pow(2))
  for size in [50, 15, 3] {
    for (x, y) in places {
      if not is_open_water(cave, Point.cm(x, y), 2 * size * grains_per_cm) { continue }
      boulder = [(x - size, y), (x, y - size), (x + size, y), (x, y + size)]
      return (Plan { ..plan, boulders: plan.boulders + [boulder] }, :boulder(plan.boulders.size))
    }
  }

  fail Refusal.no_room_for_boulder
}

fn is_open_water(cave: Cave, at: Point, margin: Int) -> Bool {
  ([cave.lamp_center, cave.sling] + cave.alcoves).all(other => {
    other.minus(at).dot(other.minus(at)) > (margin + 34 * grains_per_cm).pow(2)
  })
    and cave.is_water(at)
    and not cave.rock_faces.any(face => face.is_near(at, margin))
}
