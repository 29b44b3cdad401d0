// Why a beam is convex, and covers about as much of the cave as it has paid for.
part of beam

// A layer's width, and how far a footing goes along the beam and across it, all times a centimeter.
spec fn Stance.layer(self) -> Int { @heading.x * @heading.x + @heading.y * @heading.y }
spec fn Stance.along(self) -> Int { @footing.x * @heading.x + @footing.y * @heading.y }
spec fn Stance.across(self) -> Int { @footing.y * @heading.x - @footing.x * @heading.y }

proof fn is_sound(stance: Stance) {
  claim 255 * 255 <= stance.layer() <= 257 * 257
  claim stance.layer() <= stance.across() and stance.across() * 50 <= stance.layer() * 51
  claim stance.along().abs() + 3 * stance.across() <= 6 * stance.layer()
}

proof fn is_convex(stance: Stance, build: Build) {
  claim are_convex(corners_of(stance, build))

  is_sound(stance)
  (layer, along, across) = (stance.layer(), stance.along(), stance.across())
  (length, left, right) = (3 * build.segments, build.left, build.right)
  c = corners_of(stance, build)
  prove length >= 6 * left and length >= 6 * right
  prove turn(c[0], c[1], c[2]) == left * (length * layer - left * (across - along))
  prove turn(c[0], c[1], c[4]) == (left + right) * ((length - left) * across + left * along)
  prove turn(c[0], c[2], c[3]) == right * (length * layer + left * (3 * across + along))
  prove turn(c[0], c[2], c[4]) == (left + right) * length * across
  prove turn(c[0], c[3], c[4]) == (left + right) * ((length - 3 * right) * across - right * along)
  prove turn(c[1], c[2], c[3]) == 4 * left * right * layer
  prove turn(c[1], c[2], c[4]) == left * (length * layer + right * (across - along))
  prove turn(c[2], c[3], c[4]) == right * (length * layer - right * (3 * across + along))
  prove turn(c[0], c[1], c[3])
    == left * (3 * right - left) * across
      + left * (left + right) * along
      + ((left + right) * length - 4 * left * right) * layer
  prove turn(c[1], c[3], c[4])
    == right * (left - 3 * right) * across
      - right * (left + right) * along
      + ((left + right) * length - 4 * left * right) * layer
  turns_are_clockwise(layer, along, across, length, left, right)
  five_are_convex(c)
}

proof fn turns_are_clockwise(
  layer: Int,
  along: Int,
  across: Int,
  length: Int,
  left: Int,
  right: Int,
) {
  require 0 < layer <= across and along.abs() + 3 * across <= 6 * layer
  require left > 0 and right > 0 and length >= 6 * left and length >= 6 * right
  claim left * (length * layer - left * (across - along)) >= 0
  claim (left + right) * ((length - left) * across + left * along) >= 0
  claim right * (length * layer + left * (3 * across + along)) >= 0
  claim (left + right) * length * across >= 0
  claim (left + right) * ((length - 3 * right) * across - right * along) >= 0
  claim 4 * left * right * layer >= 0
  claim left * (length * layer + right * (across - along)) >= 0
  claim right * (length * layer - right * (3 * across + along)) >= 0
  claim left * (3 * right - left) * across
      + left * (left + right) * along
      + ((left + right) * length - 4 * left * right) * layer
    >= 0
  claim right * (left - 3 * right) * across
      - right * (left + right) * along
      + ((left + right) * length - 4 * left * right) * layer
    >= 0
}

proof fn five_are_convex(c: [Spot]) {
  require c.size == 5
  require turn(c[0], c[1], c[2]) >= 0
    and turn(c[0], c[1], c[3]) >= 0
    and turn(c[0], c[1], c[4]) >= 0
  require turn(c[0], c[2], c[3]) >= 0
    and turn(c[0], c[2], c[4]) >= 0
    and turn(c[0], c[3], c[4]) >= 0
  require turn(c[1], c[2], c[3]) >= 0
    and turn(c[1], c[2], c[4]) >= 0
    and turn(c[1], c[3], c[4]) >= 0
  require turn(c[2], c[3], c[4]) >= 0
  claim are_convex(c)
}

// A unit pays for 3 square centimeters. The bevels and the slant of the foot cut off up to a
// quarter of that, or add up to an eighth.
pub proof fn is_the_size_it_paid_for(beam: Beam) {
  spec c = beam.shape.spots()
  spec twice_area = turn(c[0], c[1], c[2]) + turn(c[0], c[2], c[3]) + turn(c[0], c[3], c[4])
  spec twice_paid = 2 * 3 * beam.units() * grains_per_cm * grains_per_cm
  claim c.size == 5 and 6 * twice_paid <= 8 * twice_area <= 9 * twice_paid

  is_sound(beam.stance)
  (layer, along, across) = (beam.stance.layer(), beam.stance.along(), beam.stance.across())
  (length, left, right) = (3 * beam.build.segments, beam.build.left, beam.build.right)
  prove twice_area
    == left * (length * layer + (length - left) * across + left * along)
      + right * (length * layer + (length - 3 * right) * across - right * along)
  if left > 1 or right > 1 {
    side_is_sized(layer, along, across, length, left, 1)
    side_is_sized(layer, -along, across, length, right, 3)
  } else {
    mul_monotonic(layer, across, length - 2)
    mul_monotonic(across * 50, layer * 51, length - 2)
    mul_monotonic(255 * 255, layer, length - 1)
    mul_monotonic(layer, 257 * 257, length)
  }
}

proof fn side_is_sized(layer: Int, along: Int, across: Int, length: Int, layers: Int, bevel: Int) {
  require 255 * 255 <= layer <= 257 * 257 and layer <= across and across * 50 <= layer * 51
  require along.abs() <= 3 * layer and 1 <= bevel <= 3 and 0 < layers and 15 * layers <= length

  spec twice_area = layers * (length * layer + (length - bevel * layers) * across + layers * along)
  claim 12 * layers * length * 256 * 256 <= 8 * twice_area <= 18 * layers * length * 256 * 256
}

// The root is between the two feet.
proof fn holds_its_root(stance: Stance, build: Build) {
  spec c = corners_of(stance, build)
  claim stance.root.spot().is_among(c)

  prove every line: Line {
    if line.faces(c) { line.side(stance.root.spot()) >= 0 }
  } by {
    prove line.side(c[0]) >= 0 and line.side(c[4]) >= 0
    prove (build.left + build.right) * line.side(stance.root.spot())
      == build.right * line.side(c[0]) + build.left * line.side(c[4])
  }
}
