// An alcove, and the relic in it that its light reveals.
import browser
import math { pi, tau }
import ../cave { alcove_radius }
import ../point { grains_per_cm }
import ../vector { Vector }
import ./brush {
  Color, Pen, draw_glow, draw_line, fill, ice, stroke, trace_circle, trace_polygon, white,
}

pub table Relic | color: Color {
  ammonite      | Color { r: 255.0, g: 150.0, b: 110.0 }
  desert_rose   | Color { r: 255.0, g: 120.0, b: 190.0 }
  sea_lily      | Color { r: 150.0, g: 245.0, b: 140.0 }
  fish          | Color { r: 110.0, g: 200.0, b: 255.0 }
}

// The ring is how close a beam has to come.
pub fn draw_alcove(pen: Pen, center: Vector, relic: Relic, glow: F64, time: F64) {
  radius = F64(alcove_radius / grains_per_cm)
  draw_glow(pen, center, 130.0, Color { r: 0.0, g: 2.0, b: 6.0 }, 1.0 - glow)
  draw_glow(pen, center, 110.0, relic.color, 0.8 * glow)
  pen.set_line_dash([5.0 + 9.0 * glow, 9.0 - 9.0 * glow])
  pen.line_dash_offset = time * 5.0
  trace_circle(pen, center, radius)
  stroke(pen, relic.color.css(0.7), 2.0)
  pen.set_line_dash(List<F64>())

  // A ring of light spreads from it as it's lit.
  trace_circle(pen, center, radius + 90.0 * glow)
  stroke(pen, relic.color.css((pi * glow).sin() * 0.8), 4.0)
}

pub fn draw_relic(pen: Pen, center: Vector, relic: Relic, glow: F64) {
  ink = ice.mix(relic.color.mix(white, 0.45), glow).css(0.3 + 0.7 * glow)
  pen.save()
  pen.translate(center.x, center.y)
  match relic {
    :ammonite => draw_ammonite(pen, ink)
    :desert_rose => draw_desert_rose(pen, ink)
    :sea_lily => draw_sea_lily(pen, ink)
    :fish => draw_fish(pen, ink)
  }

  pen.restore()
}

fn draw_ammonite(pen: Pen, ink: Str) {
  steps_per_turn = 20
  spiral = List.filled_by(62, i => {
    Vector.toward(tau * F64(i) / F64(steps_per_turn)) * (3.2 * (0.04 * F64(i)).exp())
      - Vector { x: 4.0 }
  })

  draw_line(pen, spiral, ink, 2.2)
  for i in steps_per_turn..spiral.size {
    draw_line(pen, [spiral[i], spiral[i - steps_per_turn]], ink, 1.1)
  }
}

fn draw_desert_rose(pen: Pen, ink: Str) {
  for (petals, from, to) in [(9, 18.0, 35.0), (6, 4.0, 20.0)] {
    for petal in 0..petals {
      along = Vector.toward(tau * F64(petal) / F64(petals) + to)
      (waist, across) = (along * (0.5 * (from + to)), along.turned() * (0.22 * to))
      trace_polygon(pen, [along * from, waist + across, along * to, waist - across])
      stroke(pen, ink, 1.8)
    }
  }
}

fn draw_sea_lily(pen: Pen, ink: Str) {
  cup = Vector { y: 8.0 }
  for bead in 0..5 {
    trace_circle(pen, cup + Vector { x: F64(bead * bead) * 0.4, y: F64(bead) * 6.5 }, 2.6)
    fill(pen, ink)
  }

  for arm in -3..=3 {
    curl = List.filled_by(
      9,
      i => cup + Vector.toward(F64(arm * (i + 8)) * 0.024 - pi / 2.0) * (4.6 * F64(i)),
    )
    draw_line(pen, curl, ink, 1.8)
  }
}

fn draw_fish(pen: Pen, ink: Str) {
  draw_line(pen, [Vector { x: -24.0 }, Vector { x: 16.0 }], ink, 2.2)
  for rib in 0..5 {
    (x, y) = (F64(rib) * 7.0 - 18.0, 7.0 + 2.4 * F64(rib))
    draw_line(pen, [Vector { x: x - 4.0, y: -y }, Vector { x }, Vector { x: x - 4.0, y }], ink, 1.6)
  }

  head = [Vector { x: 16.0, y: -14.0 }, Vector { x: 36.0 }, Vector { x: 16.0, y: 14.0 }]
  tail = [Vector { x: -35.0, y: -11.0 }, Vector { x: -24.0 }, Vector { x: -35.0, y: 11.0 }]
  for piece in [head, tail] {
    trace_polygon(pen, piece)
    stroke(pen, ink, 2.0)
  }

  trace_circle(pen, Vector { x: 23.0, y: -2.5 }, 2.0)
  fill(pen, ink)
}
