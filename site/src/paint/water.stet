// The dissolved mineral, as a green haze with specks adrift in it, and the bubbles of hot water.
import browser
import math { tau }
import ../cave { pocket_spacing }
import ../mineral { Mineral }
import ../plan
import ../vector { Vector }
import ./brush { Color, Layer, Pen, fill, ice, is_wiped, noise, stroke, trace_circle }

const green = Color { r: 4.0, g: 42.0, b: 38.0 }
const richest = 170.0
const units_per_speck = 60.0

// `coarse` has a pixel for each pocket, and `smooth` is the same with its steps smeared out.
pub type Haze { coarse: Layer, smooth: Layer }

pub fn Haze.new() -> Haze {
  Haze { coarse: Layer(1.0 / F64(pocket_spacing)), smooth: Layer(0.125) }
}

pub fn Haze.is_wiped(self) -> Bool { is_wiped(@coarse.pen) or is_wiped(@smooth.pen) }

pub fn Haze.draw(self, pen: Pen, mineral: Mineral) {
  draw_pockets(@coarse.pen, mineral)
  @smear()
  @smooth.blend_into(pen, :lighter)
}

// The first pass spills over, to fill the slivers of water that lie between a pocket and the rock.
fn draw_pockets(pen: Pen, mineral: Mineral) {
  for side in [3.0 * F64(pocket_spacing), F64(pocket_spacing)] {
    for pocket in mineral.pockets {
      center = Vector.at(pocket.at)
      pen.fill_style = (green * min(F64(pocket.units) / richest, 1.0)).css()
      pen.fill_rect(center.x - side / 2.0, center.y - side / 2.0, side, side)
    }
  }
}

// Averages six copies, each shifted a different way.
fn Haze.smear(self) {
  @smooth.clear()
  for i in 0..6 {
    shift = Vector.toward(tau * F64(i) / 6.0) * 22.0
    @smooth.pen.save()
    @smooth.pen.translate(shift.x, shift.y)
    @smooth.pen.global_alpha = 1.0 / F64(i + 1)
    @coarse.copy_to(@smooth.pen)
    @smooth.pen.restore()
  }
}

// A pocket's last speck shrinks away as its units are spent.
pub fn draw_specks(pen: Pen, mineral: Mineral, time: F64) {
  pen.begin_path()
  for i, pocket in mineral.pockets {
    specks = F64(pocket.units) / units_per_speck
    for speck in 0..specks.ceil().to_int_clamped(0, 4) {
      (a, b) = (noise(i, speck), noise(i, speck + 9))
      home = Vector.at(pocket.at) + Vector { x: a - 0.5, y: b - 0.5 } * F64(pocket_spacing)
      place = home + Vector.toward(time * (a - 0.5) + b * 40.0) * 7.0
      size = (0.8 + 1.7 * (a * 31.0).floor_mod(1.0).powi(2)) * min(specks - F64(speck), 1.0)
      pen.rect(place.x, place.y, size, size)
    }
  }

  fill(pen, "rgb(150 245 215 / 0.42)")
}

pub fn draw_bubbles(pen: Pen, time: F64) {
  for i in 0..18 {
    rise = (noise(i, 1) + time * (0.03 + 0.04 * noise(i, 2))).floor_mod(1.0)
    x = F64(plan.width) * noise(i, 3) + 9.0 * (time * 1.3 + F64(i)).sin()
    trace_circle(pen, Vector { x, y: F64(plan.height) * (1.0 - rise) }, 2.0 + 3.0 * noise(i, 4))
    stroke(pen, ice.css(0.2), 1.0)
  }
}
