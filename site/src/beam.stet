// One gypsum beam. It's some segments long and some layers thick, and holds one unit of mineral for
// each layer of each segment.
import ./point { Point, Segment, grains_per_cm }
import ./shape { Shape }
import ./spot {
  Line, Spot, Weights, are_convex, are_within, cancels, finds_way_out, is_outline_near,
  outline_is_among, outline_is_as_near, turn,
}
import ./vector { Vector }

part proofs/beam
part proofs/ring

pub const cm_per_segment = 3

// A layer is a centimeter thick, and this many can form on each side.
const most_layers = 18

// A side has to be this much longer for each new layer, which leaves room for the beam's two ends.
const segments_per_layer = 5

// Gypsum ends in a slanted chisel. On each side, a layer is set this many centimeters back from the
// one inside it.
const left_bevel = 1
const right_bevel = 3

// A seed that lands at a shallow angle stands on a slant, up to this many centimeters a layer.
const steepest_footing = 3

pub type Step = lengthen | thicken_left | thicken_right

pub data Build { segments: Size, left: Size, right: Size }
  where segments >= 2 and is_in_proportion(left, segments) and is_in_proportion(right, segments)

fn is_in_proportion(layers: Size, segments: Size) -> Bool {
  layers == 1 or (1 < layers <= most_layers and layers * segments_per_layer <= segments)
}

// Where a beam stands. `heading` is one centimeter along it, and `footing` is one layer to the
// right along the surface that it stands on.
pub data Stance { root: Point, heading: Point, footing: Point }
  where is_a_centimeter(heading) and is_a_layer(heading, footing) and is_gentle(heading, footing)

// It's within a grain of that.
fn is_a_centimeter(heading: Point) -> Bool { 255 * 255 <= heading.dot(heading) <= 257 * 257 }

// A foot is at most 2% wider than the shoulders, and is never narrower. If it were, a side would
// draw in as the beam lengthened, and could let go of something that it had touched.
fn is_a_layer(heading: Point, footing: Point) -> Bool {
  (layer, across) = (heading.dot(heading), footing.dot(heading.turned()))
  layer <= across and across * 50 <= layer * 51
}

// On a steeper slant, a seed's foot would stick out past the line of its bevel.
fn is_gentle(heading: Point, footing: Point) -> Bool {
  footing.dot(heading).abs() + 3 * footing.dot(heading.turned()) <= 6 * heading.dot(heading)
}

// `heading` and `surface` are directions, at any length.
pub fn Stance.new(root: Vector, heading: Vector, surface: Vector) -> Stance {
  along = heading.unit()
  across = surface.dot(along.turned())
  slant = if across == 0.0 { 0.0 } else { surface.dot(along) / across }
  footing = along.turned() + along * slant.clamp(-F64(steepest_footing), F64(steepest_footing))
  Stance {
    root: root.to_point(),
    heading: along.to_point(),
    footing: trued(along.to_point(), footing.to_point()),
  }
}

// Rounding can leave a footing a few grains too narrow or too steep.
fn trued(heading: Point, rounded: Point) -> Point {
  right = heading.turned()
  grain = if right.x.abs() > right.y.abs() {
    Point { x: right.x.clamp(-1, 1), y: 0 }
  } else {
    Point { x: 0, y: right.y.clamp(-1, 1) }
  }

  var footing = rounded
  while footing.dot(right) < right.dot(right) { footing = footing.plus(grain) }
  if is_gentle(heading, footing) { return footing }
  right.plus(
    heading.times(if footing.dot(heading) > 0 { steepest_footing } else { -steepest_footing })
  )
}

// The corners are the left foot, the left shoulder, the tip, the right shoulder and the right foot.
fn Stance.outline(self, build: Build, tip: Point) -> Shape {
  Shape([
    @root.minus(@footing.times(build.left)),
    tip.minus(@heading.times(left_bevel).plus(@heading.turned()).times(build.left)),
    tip,
    tip.minus(@heading.times(right_bevel).minus(@heading.turned()).times(build.right)),
    @root.plus(@footing.times(build.right)),
  ])
}

pub type Beam {
  pub readonly stance: Stance,
  pub readonly build: Build,
  pub readonly tip: Point,
  pub readonly shape: Shape,
}
  // Its outline is as long and as thick as it has paid for.
  claim @shape.spots() == corners_of(@stance, @build) and @tip == @shape.corners[2]
  claim @shape.is_convex() and @shape.holds(@stance.root.spot())

spec fn corners_of(stance: Stance, build: Build) -> [Spot] {
  (length, left, right) = (3 * build.segments, build.left, build.right)
  [
    stance.spot(0, 0, -left),
    stance.spot(length - left, -left, 0),
    stance.spot(length, 0, 0),
    stance.spot(length - 3 * right, right, 0),
    stance.spot(0, 0, right),
  ]
}

// The place that's some centimeters ahead of the root, some to its right, and some layers along the
// surface.
spec fn Stance.spot(self, ahead: Int, aside: Int, layers: Int) -> Spot {
  Spot {
    x: @root.x + ahead * @heading.x - aside * @heading.y + layers * @footing.x,
    y: @root.y + ahead * @heading.y + aside * @heading.x + layers * @footing.y,
    scale: 1,
  }
}

pub spec fn Beam.has_grown_from(self, was: Beam) -> Bool {
  @stance == was.stance
    and @shape.covers(was.shape)
    and @build.segments >= was.build.segments
    and @build.left >= was.build.left
    and @build.right >= was.build.right
}

// The seed itself, which is as small as a beam can be.
pub fn Beam.new(stance: Stance) -> Beam { built(stance, Build { segments: 2, left: 1, right: 1 }) }

fn built(stance: Stance, build: Build) -> Beam {
  tip = stance.root.plus(stance.heading.times(build.segments * cm_per_segment))
  proof is_convex(stance, build)
  proof holds_its_root(stance, build)
  Beam { stance, build, tip, shape: stance.outline(build, tip) }
}

// Some spot of the beam is in the ring around an alcove's middle, which has a radius of 46 cm.
pub spec fn Beam.enters_ring(self, middle: Point) -> Bool {
  opaque

  any spot: Spot {
    @shape.holds(spot) and are_within(spot, middle.spot(), 46 * grains_per_cm)
  }
}

pub fn Beam.length_cm(self) -> Int { @build.segments * cm_per_segment }
pub fn Beam.width_cm(self) -> Int { @build.left + @build.right }

pub spec fn Beam.units(self) -> Int { @build.segments * (@build.left + @build.right) }

// The units of mineral that a step adds to the beam.
pub fn Beam.cost(self, step: Step) -> Size {
  claim result > 0

  if step == :lengthen { @build.left + @build.right } else { @build.segments }
}

// Where a step draws its mineral from: around the tip for length, and all along for thickness.
pub fn Beam.site(self, step: Step) -> Segment {
  claim result.to == @tip
  claim result.from == if step is :lengthen { @tip } else { @stance.root }

  Segment { from: if step == :lengthen { @tip } else { @stance.root }, to: @tip }
}

// Whether a step would keep the beam in proportion.
pub fn Beam.is_ready_for(self, step: Step) -> Bool {
  // A side can have up to 18 layers, and needs 15 cm of length for each.
  spec layers = 1 + if step == :thicken_left { @build.left } else { @build.right }
  claim result == (step == :lengthen or (layers <= 18 and 15 * layers <= @length_cm()))

  limit = min(@build.segments / segments_per_layer, most_layers)
  match step {
    :lengthen => true
    :thicken_left => @build.left < limit
    :thicken_right => @build.right < limit
  }
}

pub fn Beam.after(self, step: Step) -> Beam {
  require @is_ready_for(step)
  claim result.units() == @units() + @cost(step)
  claim result.has_grown_from(self)
  claim if step != :lengthen {
    result.build.segments == @build.segments and result.tip == @tip
  }

  grown = built(@stance, match step {
    :lengthen => Build { ..@build, segments: @build.segments + 1 }
    :thicken_left => Build { ..@build, left: @build.left + 1 }
    :thicken_right => Build { ..@build, right: @build.right + 1 }
  })

  proof gives_up_no_ground(self, grown)
  grown
}
