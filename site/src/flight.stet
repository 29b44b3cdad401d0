// A seed's path through the water. It rebounds from rock, beams and the lamp until it meets one
// slowly enough to stick.
import ./aim { Aim }
import ./beam { Stance }
import ./grove { Grove }
import ./vector { Vector }

pub const steps_per_second = 120.0

// Speeds are in centimeters a second.
pub const sticking_speed = 430.0
const speed_per_power = 19.0

const sinking = Vector { y: 130.0 }
const drag = 0.8
const bounciness = 0.86

// A sinking seed is slower than the sticking speed, so a flight ends long before this.
const most_steps = 2400

// A seed rests this many centimeters off the surface, which is near enough to touch it.
const standoff = 1.5

pub data Flight {
  // Where the seed is at each step.
  path: List<Vector>,
  // The steps at which it rebounds.
  rebounds: List<Int>,
  // How it stands when it sticks. It's none if it wedges where there's no room to grow.
  landing: Stance?,
}

data Wall { from: Vector, along: Vector }

// `fraction` is how much of a move is made before the wall is met.
data Hit { fraction: F64, wall: Wall }

pub fn fly(grove: Grove, aim: Aim) -> Flight {
  claim if result.landing is some(stance) { grove.has_room_for_seed(stance) }

  walls = walls_of(grove)
  var position = Vector.at(grove.cave.sling)
  var velocity = aim.direction() * (F64(aim.power) * speed_per_power)
  var flight = Flight { path: [position], rebounds: [], landing: none }
  for step in 1..most_steps {
    velocity += (sinking - velocity * drag) / steps_per_second
    move = velocity / steps_per_second
    hit = first_hit(walls, position, move) else {
      position += move
      flight.path.push(position)
      continue
    }

    // The seed stops just short, so that rounding never leaves it on the far side of a wall.
    position += move * max(hit.fraction - 0.01, 0.0)
    flight.path.push(position)
    normal = hit.wall.normal_against(velocity)
    if velocity.length() < sticking_speed {
      // The beam will grow back along the line that the seed came in on.
      stance = Stance(position + normal * standoff, velocity * -1.0, hit.wall.along)
      if grove.has_room_for_seed(stance) { flight.landing = stance }
      break
    }

    velocity = (velocity - normal * (2.0 * velocity.dot(normal))) * bounciness
    flight.rebounds.push(step)
  }

  flight
}

fn walls_of(grove: Grove) -> List<Wall> {
  edges = grove.cave.rock_faces.map(face => face.edge(0))
    + grove.cave.lamp.edges()
    + grove.beams.flat_map(beam => beam.shape.edges())
  edges.map(edge => Wall { from: Vector.at(edge.from), along: Vector.at(edge.to.minus(edge.from)) })
}

fn first_hit(walls: [Wall], start: Vector, move: Vector) -> Hit? {
  var first: Hit? = none
  for wall in walls {
    fraction = wall.crossing(start, move) else continue
    if fraction < (first?.fraction else 2.0) { first = Hit { fraction, wall } }
  }

  first
}

// The fraction of a move at which it crosses the wall.
fn Wall.crossing(self, start: Vector, move: Vector) -> F64? {
  // Walls and moves both count as a hair longer than they are, so no seed slips through a seam.
  hair = 0.000001
  turn = move.x * @along.y - move.y * @along.x
  if turn == 0.0 { return none }
  (x, y) = (@from.x - start.x, @from.y - start.y)
  of_move = (x * @along.y - y * @along.x) / turn
  of_wall = (x * move.y - y * move.x) / turn
  if 0.0 <= of_move <= 1.0 + hair and -hair <= of_wall <= 1.0 + hair { of_move } else { none }
}

fn Wall.normal_against(self, velocity: Vector) -> Vector {
  normal = @along.turned().unit()
  if normal.dot(velocity) < 0.0 { normal } else { normal * -1.0 }
}
