// A gypsum beam. It's drawn inside the very shape that the rules keep apart from other solids.
import browser
import ../beam { Beam }
import ../vector { Vector }
import ./brush {
  Color, Pen, amber, draw_glow, draw_line, fill, ice, noise, stroke, trace_polygon, white,
}

data Palette { shadow: Color, shine: Color }

const cold = Palette {
  shadow: Color { r: 44.0, g: 78.0, b: 106.0 },
  shine: Color { r: 176.0, g: 208.0, b: 228.0 },
}

const warm = Palette {
  shadow: Color { r: 244.0, g: 186.0, b: 112.0 },
  shine: Color { r: 255.0, g: 255.0, b: 250.0 },
}

const lilac = Color { r: 226.0, g: 190.0, b: 255.0 }

// The long faces from left to right: where each begins and ends across the beam, and how bright it
// is.
const faces = [(0.0, 0.2, 1.0), (0.2, 0.74, 0.66), (0.74, 1.0, 0.22)]

const flaw_spacing = 34
const glint_spacing = 110

// `glow` runs from 0 for a dark beam to 1 for a lit one.
pub fn draw_beam(pen: Pen, beam: Beam, index: Int, glow: F64) {
  shadow = cold.shadow.mix(warm.shadow, glow)
  shine = cold.shine.mix(warm.shine, glow)
  outline = beam.shape.corners.map(Vector.at)
  pen.save()
  trace_polygon(pen, outline)
  pen.clip()
  for (from, to, brightness) in faces {
    draw_face(
      pen,
      beam,
      from,
      to,
      shadow.mix(shine, brightness * 0.55),
      shadow.mix(shine, brightness),
    )
  }

  draw_shards(pen, beam, index, shadow)
  draw_flaws(pen, beam, index)
  draw_tip(pen, beam, shine)
  pen.restore()
  trace_polygon(pen, outline)
  stroke(pen, shine.css(0.9), 1.2)
}

// The light that a lit beam sheds into the water around it.
pub fn draw_aura(pen: Pen, beam: Beam, glow: F64) {
  trace_polygon(pen, beam.shape.corners.map(Vector.at))
  for ring in 1..=8 { stroke(pen, amber.css(0.055 * glow), F64(ring * (ring + 4))) }
}

pub fn draw_glints(pen: Pen, beam: Beam, index: Int, glow: F64, time: F64) {
  for i in 0..beam.length_cm() / glint_spacing {
    center =
      place_in(beam, (F64(i) + noise(i, index + 5)) * F64(glint_spacing), noise(index + 3, i))
    flash = (time * 0.9 + 40.0 * noise(index, i + 60)).sin().powi(16) * (0.35 + 0.65 * glow)
    if flash < 0.05 { continue }
    draw_glow(pen, center, 18.0, white, flash)
    for arm in [Vector { x: 15.0 }, Vector { y: 15.0 }] {
      draw_line(pen, [center - arm * flash, center + arm * flash], white.css(flash), 1.2)
    }
  }
}

// The place that's some centimeters along the beam, and a fraction of the way across it.
fn place_in(beam: Beam, along: F64, across: F64) -> Vector {
  heading = Vector.at(beam.stance.heading)
  offset = across * F64(beam.width_cm()) - F64(beam.build.left)
  Vector.at(beam.stance.root) + heading * along + heading.turned() * offset
}

// A face is cloudy at the root, and clears toward the tip.
fn draw_face(pen: Pen, beam: Beam, from: F64, to: F64, at_root: Color, at_tip: Color) {
  (root, tip) = (Vector.at(beam.stance.root), Vector.at(beam.tip))
  shading = pen.create_linear_gradient(root.x, root.y, tip.x, tip.y)
  shading.add_color_stop(0, at_root.css(0.9))
  shading.add_color_stop(0.4, at_tip.css(0.86))
  shading.add_color_stop(0.75, at_root.mix(at_tip, 0.6).css(0.66))
  shading.add_color_stop(1, at_tip.css(0.9))

  // A slanted foot reaches behind the root.
  (start, end) = (-60.0, F64(beam.length_cm()))
  corners = [(start, from), (end, from), (end, to), (start, to)]
  trace_polygon(pen, corners.map(((along, across)) => place_in(beam, along, across)))
  pen.fill_style = shading
  pen.fill()
}

// Planes inside the crystal catch the light, or split it into a faint color.
fn draw_shards(pen: Pen, beam: Beam, index: Int, shadow: Color) {
  tints = [white, shadow, white, ice, lilac]
  for i in 0..beam.length_cm() / flaw_spacing {
    start = (F64(i) + noise(i, index + 40)) * F64(flaw_spacing)
    (length, side) = (40.0 + 90.0 * noise(index + 50, i), F64(i % 2))
    corners = [(start, side), (start + length, side), (start + 22.0, 1.0 - side)]
    trace_polygon(pen, corners.map(((along, across)) => place_in(beam, along, across)))
    fill(pen, tints[(i + index) % tints.size].css(0.14 + 0.2 * noise(i, index)))
  }
}

// Gypsum has fine grooves along its length, and cleaves on a slant.
fn draw_flaws(pen: Pen, beam: Beam, index: Int) {
  for i in 0..beam.length_cm() / flaw_spacing {
    along = (F64(i) + noise(index, i)) * F64(flaw_spacing)
    across = noise(index + 20, i)
    groove = [place_in(beam, along, across), place_in(beam, along + 90.0 * noise(i, index), across)]
    draw_line(pen, groove, white.css(0.3), 0.7)
    if i % 2 == 1 {
      slant = 0.4 * F64(beam.width_cm())
      crack = [place_in(beam, along, across - 0.35), place_in(beam, along + slant, across + 0.35)]
      draw_line(pen, crack, white.css(0.26), 1.0)
    }
  }
}

fn draw_tip(pen: Pen, beam: Beam, shine: Color) {
  [_, left, tip, right, _] = beam.shape.corners.map(Vector.at) else panic("a beam has five corners")
  ridge = place_in(beam, F64(beam.length_cm()) - F64(beam.width_cm()), 0.2)
  trace_polygon(pen, [left, tip, right, ridge])
  fill(pen, shine.css(0.45))
  draw_line(pen, [tip, ridge], shine.css(0.8), 1.0)
}
