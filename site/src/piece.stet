// The things in a plan that the maker can pick up. Every place here is as shown.
import ./cave { Cave, surrounds }
import ./plan { Plan }
import ./point { Point }

// Each number is a position in one of the plan's lists.
pub type Piece =
  | lamp
  | sling
  | turn(Int)
  | boulder(Int)
  | corner(boulder: Int, index: Int)
  | patch(Int)

pub fn pieces(plan: Plan) -> List<Piece> {
  var all: List<Piece> = [:lamp, :sling]
  for index in 0..plan.wall.size { all.push(:turn(index)) }
  for boulder, corners in plan.boulders {
    all.push(:boulder(boulder))
    for index in 0..corners.size { all.push(:corner(boulder, index)) }
  }

  all + List.filled_by(plan.patches.size, index => Piece.patch(index))
}

pub fn Piece.title(self, plan: Plan) -> Text {
  match self {
    :lamp => "Lamp"
    :sling => "Sling"
    :turn(index) if plan.wall[index] is :alcove(_, _) => "Wall alcove {index + 1}"
    :turn(index) => "Wall corner {index + 1}"
    :boulder(index) => "Boulder {index + 1}"
    :corner(boulder, index) => "Boulder {boulder + 1} corner {index + 1}"
    :patch(index) => "Patch {index + 1}"
  }
}

// A boulder's place is the middle of the box around it.
pub fn Piece.place(self, plan: Plan) -> (Int, Int) {
  match self {
    :lamp => plan.lamp
    :sling => plan.sling
    :turn(index) => plan.wall[index].place()
    :boulder(index) => (
      middle(plan.boulders[index].map(corner => corner.0), rounds_up: plan.is_mirrored),
      middle(plan.boulders[index].map(corner => corner.1)),
    )
    :corner(boulder, index) => plan.boulders[boulder][index]
    :patch(index) => (plan.patches[index].x, plan.patches[index].y)
  }
}

// A mirror image rounds the other way, so that its boulder's place mirrors the original's.
fn middle(numbers: [Int], rounds_up: Bool = false) -> Int {
  sorted = numbers.sorted()
  (sorted[0] + sorted[sorted.size - 1] + if rounds_up { 1 } else { 0 }) / 2
}

// What a press picks up: the nearest piece within `reach` centimeters, or else the boulder under
// it. Of two that are at one place, it's the one that's already chosen.
pub fn piece_at(plan: Plan, at: (Int, Int), reach: Int, chosen: Piece) -> Piece? {
  near = pieces(plan).filter(piece => piece.distance_squared(plan, at) <= reach * reach)
  if near.min_by(piece => (piece.distance_squared(plan, at), piece != chosen)) is some(piece) {
    return piece
  }

  boulders = Cave.as_shown(plan).outlines[1..].list()
  :boulder(try boulders.find_where(outline => surrounds(outline, Point.cm(at.0, at.1))))
}

fn Piece.distance_squared(self, plan: Plan, from: (Int, Int)) -> Int {
  (x, y) = @place(plan)
  (x - from.0).pow(2) + (y - from.1).pow(2)
}

// The plan with this piece at another place, which may leave it unsound.
pub fn Piece.moved(self, take plan: Plan, to: (Int, Int)) -> Plan {
  (x, y) = to
  match self {
    :lamp => plan.lamp = to
    :sling => plan.sling = to
    :turn(index) => plan.wall[index] = if plan.wall[index] is :alcove(_, _) {
      :alcove(x, y)
    } else {
      :corner(x, y)
    }
    :boulder(index) => {
      from = @place(plan)
      for edit corner in plan.boulders[index] {
        corner = (corner.0 - from.0 + x, corner.1 - from.1 + y)
      }
    }
    :corner(boulder, index) => plan.boulders[boulder][index] = to
    :patch(index) => {
      plan.patches[index].x = x
      plan.patches[index].y = y
    }
  }

  plan
}
