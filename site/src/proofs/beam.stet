// Why a beam is convex, and covers about as much of the cave as it has paid for.
part of beam

// A layer's width, and how far a footing goes along the beam and across it, all times a centimeter.
spec fn Stance.layer(self) -> Int { @heading.x * @heading.x + @heading.y * @heading.y }
spec fn Stance.along(self) -> Int { @footing.x * @heading.x + @footing.y * @heading.y }
spec fn Stance.across(self) -> Int { @footing.y * @heading.x - @footing.x * @heading.y }

proof fn stance_is_bounded(stance: Stance) {
  claim 255 * 255 <= stance.layer() <= 257 * 257
  claim stance.layer() <= stance.across() and stance.across() * 50 <= stance.layer() * 51
  claim stance.along().abs() + 3 * stance.across() <= 6 * stance.layer()
}

proof fn is_convex(stance: Stance, build: Build) {
  claim are_convex(corners_of(stance, build))

  stance_is_bounded(stance)
  (layer, along, across) = (stance.layer(), stance.along(), stance.across())
  (length, left, right) = (3 * build.segments, build.left, build.right)
  c = corners_of(stance, build)
  prove length >= 6 * left and length >= 6 * right
  prove turn(c[0], c[1], c[2]) == left * (length * layer - left * (across - along))
  prove turn(c[0], c[1], c[4]) == (left + right) * ((length - left) * across + left * along)
  prove turn(c[0], c[2], c[3]) == right * (length * layer + left * (3 * across + along))
  prove turn(c[0], c[2], c[4]) == (left + right) * length * across
  prove turn(c[0], c[3], c[4]) == (left + right) * ((length - 3 * right) * across - right * along)
  prove turn(c[1], c[2], c[3]) == 4 * left * right * layer
  prove turn(c[1], c[2], c[4]) == left * (length * layer + right * (across - along))
  prove turn(c[2], c[3], c[4]) == right * (length * layer - right * (3 * across + along))
  prove turn(c[0], c[1], c[3])
    == left * (3 * right - left) * across
      + left * (left + right) * along
      + ((left + right) * length - 4 * left * right) * layer
  prove turn(c[1], c[3], c[4])
    == right * (left - 3 * right) * across
      - right * (left + right) * along
      + ((left + right) * length - 4 * left * right) * layer
  turns_are_clockwise(layer, along, across, length, left, right)
  five_are_convex(c)
}

proof fn turns_are_clockwise(
  layer: Int,
  along: Int,
  across: Int,
  length: Int,
  left: Int,
  right: Int,
) {
  require 0 < layer <= across and along.abs() + 3 * across <= 6 * layer
  require left > 0 and right > 0 and length >= 6 * left and length >= 6 * right
  claim left * (length * layer - left * (across - along)) >= 0
  claim (left + right) * ((length - left) * across + left * along) >= 0
  claim right * (length * layer + left * (3 * across + along)) >= 0
  claim (left + right) * length * across >= 0
  claim (left + right) * ((length - 3 * right) * across - right * along) >= 0
  claim 4 * left * right * layer >= 0
  claim left * (length * layer + right * (across - along)) >= 0
  claim right * (length * layer - right * (3 * across + along)) >= 0
  claim left * (3 * right - left) * across
      + left * (left + right) * along
      + ((left + right) * length - 4 * left * right) * layer
    >= 0
  claim right * (left - 3 * right) * across
      - right * (left + right) * along
      + ((left + right) * length - 4 * left * right) * layer
    >= 0
}

proof fn five_are_convex(c: [Spot]) {
  require c.size == 5
  require turn(c[0], c[1], c[2]) >= 0
    and turn(c[0], c[1], c[3]) >= 0
    and turn(c[0], c[1], c[4]) >= 0
  require turn(c[0], c[2], c[3]) >= 0
    and turn(c[0], c[2], c[4]) >= 0
    and turn(c[0], c[3], c[4]) >= 0
  require turn(c[1], c[2], c[3]) >= 0
    and turn(c[1], c[2], c[4]) >= 0
    and turn(c[1], c[3], c[4]) >= 0
  require turn(c[2], c[3], c[4]) >= 0
  claim are_convex(c)
}

// A unit pays for 3 square centimeters. The bevels and the slant of the foot cut off up to a
// quarter of that, or add up to an eighth.
pub proof fn is_the_size_it_paid_for(beam: Beam) {
  spec c = beam.shape.spots()
  spec twice_area = turn(c[0], c[1], c[2]) + turn(c[0], c[2], c[3]) + turn(c[0], c[3], c[4])
  spec twice_paid = 2 * 3 * beam.units() * grains_per_cm * grains_per_cm
  claim c.size == 5 and 6 * twice_paid <= 8 * twice_area <= 9 * twice_paid

  stance_is_bounded(beam.stance)
  (layer, along, across) = (beam.stance.layer(), beam.stance.along(), beam.stance.across())
  (length, left, right) = (3 * beam.build.segments, beam.build.left, beam.build.right)
  prove twice_area
    == left * (length * layer + (length - left) * across + left * along)
      + right * (length * layer + (length - 3 * right) * across - right * along)
  if left > 1 or right > 1 {
    side_is_sized(layer, along, across, length, left, 1)
    side_is_sized(layer, -along, across, length, right, 3)
  } else {
    mul_monotonic(layer, across, length - 2)
    mul_monotonic(255 * 255, layer, length - 1)
  }
}

proof fn side_is_sized(layer: Int, along: Int, across: Int, length: Int, layers: Int, bevel: Int) {
  require 255 * 255 <= layer <= 257 * 257 and layer <= across and across * 50 <= layer * 51
  require along.abs() <= 3 * layer and 1 <= bevel <= 3 and 0 < layers and 15 * layers <= length

  spec twice_area = layers * (length * layer + (length - bevel * layers) * across + layers * along)
  claim 12 * layers * length * 256 * 256 <= 8 * twice_area <= 18 * layers * length * 256 * 256
}

// The root is between the two feet.
proof fn holds_its_root(stance: Stance, build: Build) {
  spec c = corners_of(stance, build)
  claim stance.root.spot().is_among(c)

  prove every line: Line {
    if line.faces(c) { line.side(stance.root.spot()) >= 0 }
  } by {
    prove (build.left + build.right) * line.side(stance.root.spot())
      == build.right * line.side(c[0]) + build.left * line.side(c[4])
  }
}

// A line that has all of the beam in front of it after a step had it there before.
proof fn gives_up_no_ground(was: Beam, now: Beam) {
  spec build = was.build

  require now.stance == was.stance
  require now.build.segments >= build.segments
    and now.build.left >= build.left
    and now.build.right >= build.right
  require now.build.segments + now.build.left + now.build.right
    == build.segments + build.left + build.right + 1

  claim now.shape.covers(was.shape)

  prove every line: Line {
    if line.faces(now.shape.spots()) { line.faces(was.shape.spots()) }
  } by {
    faces_old_corners(line, was.stance, build, now.build)
  }
}

proof fn faces_old_corners(line: Line, stance: Stance, was: Build, now: Build) {
  require now.segments >= was.segments and now.left >= was.left and now.right >= was.right
  require now.segments + now.left + now.right == was.segments + was.left + was.right + 1
  require line.faces(corners_of(stance, now))
  claim line.faces(corners_of(stance, was))

  holds_its_root(stance, now)
  root = line.side(stance.root.spot())
  ahead = line.per_x * stance.heading.x + line.per_y * stance.heading.y
  aside = line.per_y * stance.heading.x - line.per_x * stance.heading.y
  foot = line.per_x * stance.footing.x + line.per_y * stance.footing.y
  faces_by_halves(line, stance, now, root, ahead, aside, foot)
  faces_by_halves(line, stance, was, root, ahead, aside, foot)
  (layer, along, across) = (stance.layer(), stance.along(), stance.across())
  half_grows(
    root,
    ahead,
    -aside,
    -foot,
    1,
    3 * was.segments,
    was.left,
    3 * now.segments,
    now.left,
    layer,
    -along,
    across,
  )
  half_grows(
    root,
    ahead,
    aside,
    foot,
    3,
    3 * was.segments,
    was.right,
    3 * now.segments,
    now.right,
    layer,
    along,
    across,
  )
}

// The foot, the shoulder and the tip on one side are in front of a line. The first four numbers
// say how far in front the root is, and what's added by a centimeter ahead, by one aside, and by a
// layer along the surface.
spec fn faces_half(
  root: Int,
  ahead: Int,
  aside: Int,
  foot: Int,
  bevel: Int,
  length: Int,
  layers: Int,
) -> Bool {
  root + layers * foot >= 0
    and root + (length - bevel * layers) * ahead + layers * aside >= 0
    and root + length * ahead >= 0
}

proof fn faces_by_halves(
  line: Line,
  stance: Stance,
  build: Build,
  root: Int,
  ahead: Int,
  aside: Int,
  foot: Int,
) {
  require root == line.side(stance.root.spot())
  require ahead == line.per_x * stance.heading.x + line.per_y * stance.heading.y
  require aside == line.per_y * stance.heading.x - line.per_x * stance.heading.y
  require foot == line.per_x * stance.footing.x + line.per_y * stance.footing.y
  claim line.faces(corners_of(stance, build))
    == (faces_half(root, ahead, -aside, -foot, 1, 3 * build.segments, build.left)
      and faces_half(root, ahead, aside, foot, 3, 3 * build.segments, build.right))

  c = corners_of(stance, build)
  prove line.faces(c)
    == (line.side(c[0]) >= 0
      and line.side(c[1]) >= 0
      and line.side(c[2]) >= 0
      and line.side(c[3]) >= 0
      and line.side(c[4]) >= 0)
}

proof fn half_grows(
  root: Int,
  ahead: Int,
  aside: Int,
  foot: Int,
  bevel: Int,
  length: Int,
  layers: Int,
  new_length: Int,
  new_layers: Int,
  layer: Int,
  along: Int,
  across: Int,
) {
  require root >= 0 and faces_half(root, ahead, aside, foot, bevel, new_length, new_layers)
  require (new_layers == layers and new_length >= length)
    or (new_layers == layers + 1 and new_length == length)
  require 1 <= bevel <= 3 and layers > 0 and length >= 6 * layers
  require 0 < layer <= across
    and along.abs() <= 3 * across
    and foot * layer == ahead * along + aside * across
  claim faces_half(root, ahead, aside, foot, bevel, length, layers)

  if new_layers > layers {
    // The old foot is on the way to the new one, and so is the old shoulder.
    if foot >= 0 { mul_nonnegative(layers, foot) }
  } else if ahead > 0 {
    // The old shoulder is straight ahead of a spot on the foot, since the foot is at least as wide.
    mul_nonnegative(length, ahead)
    mul_nonnegative(layer, root + layers * foot)
    mul_nonnegative(across - layer, root)
    mul_nonnegative(ahead, (length - bevel * layers) * across - layers * along)
    mul_monotonic(ahead * along + aside * across, foot * layer, layers)
  }
}
