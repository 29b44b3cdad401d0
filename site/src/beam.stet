// One gypsum beam. It's some segments long and some layers thick, and holds one unit of mineral for
// each layer of each segment.
import ./point { Point, Segment }
import ./shape { Shape }
import ./vector { Vector }

pub const cm_per_segment = 3

// A layer is a centimeter thick, and this many can form on each side.
const most_layers = 18

// A side has to be this much longer for each new layer, which leaves room for the beam's two ends.
const segments_per_layer = 5

// Gypsum ends in a slanted chisel. On each side, a layer is set this many centimeters back from the
// one inside it.
const left_bevel = 1
const right_bevel = 3

// A seed that lands at a shallow angle stands on a slant, up to this many centimeters a layer.
const steepest_footing = 3.0

pub type Step = lengthen | thicken_left | thicken_right

pub data Build { segments: Size, left: Size, right: Size }
  where segments > 0 and left > 0 and right > 0

// Where a beam stands. `heading` is one centimeter along it, and `footing` is one layer to the
// right along the surface that it stands on.
pub data Stance { root: Point, heading: Point, footing: Point }

// `heading` and `surface` are directions, at any length.
pub fn Stance.new(root: Vector, heading: Vector, surface: Vector) -> Stance {
  along = heading.unit()
  across = surface.dot(along.turned())
  slant = if across == 0.0 { 0.0 } else { surface.dot(along) / across }
  footing = along.turned() + along * slant.clamp(-steepest_footing, steepest_footing)
  Stance { root: root.to_point(), heading: along.to_point(), footing: footing.to_point() }
}

// The corners are the left foot, the left shoulder, the tip, the right shoulder and the right foot.
fn Stance.outline(self, build: Build, tip: Point) -> Shape {
  Shape([
    @root.minus(@footing.times(build.left)),
    tip.minus(@heading.times(left_bevel).plus(@heading.turned()).times(build.left)),
    tip,
    tip.minus(@heading.times(right_bevel).minus(@heading.turned()).times(build.right)),
    @root.plus(@footing.times(build.right)),
  ])
}

pub type Beam {
  pub readonly stance: Stance,
  pub readonly build: Build,
  pub readonly tip: Point,
  pub readonly shape: Shape,
}
  // The tip is 3 cm from the root for each segment that has been paid for.
  claim @tip.x == @stance.root.x + 3 * @build.segments * @stance.heading.x
  claim @tip.y == @stance.root.y + 3 * @build.segments * @stance.heading.y

pub spec fn Beam.has_grown_from(self, was: Beam) -> Bool {
  @stance == was.stance
    and @build.segments >= was.build.segments
    and @build.left >= was.build.left
    and @build.right >= was.build.right
}

// The seed itself, which is as small as a beam can be.
pub fn Beam.new(stance: Stance) -> Beam { built(stance, Build { segments: 2, left: 1, right: 1 }) }

fn built(stance: Stance, build: Build) -> Beam {
  tip = stance.root.plus(stance.heading.times(build.segments * cm_per_segment))
  Beam { stance, build, tip, shape: stance.outline(build, tip) }
}

pub fn Beam.length_cm(self) -> Int { @build.segments * cm_per_segment }
pub fn Beam.width_cm(self) -> Int { @build.left + @build.right }

pub spec fn Beam.units(self) -> Int { @build.segments * (@build.left + @build.right) }

// The units of mineral that a step adds to the beam.
pub fn Beam.cost(self, step: Step) -> Size {
  claim result > 0

  if step == :lengthen { @build.left + @build.right } else { @build.segments }
}

// Where a step draws its mineral from: around the tip for length, and all along for thickness.
pub fn Beam.site(self, step: Step) -> Segment {
  claim result.to == @tip
  claim result.from == if step is :lengthen { @tip } else { @stance.root }

  Segment { from: if step == :lengthen { @tip } else { @stance.root }, to: @tip }
}

// Whether a step would keep the beam in proportion.
pub fn Beam.is_ready_for(self, step: Step) -> Bool {
  limit = min(@build.segments / segments_per_layer, most_layers)
  match step {
    :lengthen => true
    :thicken_left => @build.left < limit
    :thicken_right => @build.right < limit
  }
}

pub fn Beam.after(self, step: Step) -> Beam {
  claim result.units() == @units() + @cost(step)
  claim result.stance == @stance

  built(@stance, match step {
    :lengthen => Build { ..@build, segments: @build.segments + 1 }
    :thicken_left => Build { ..@build, left: @build.left + 1 }
    :thicken_right => Build { ..@build, right: @build.right + 1 }
  })
}
