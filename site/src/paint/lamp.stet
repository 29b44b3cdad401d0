// The lamp, which is a brass lantern on a chain.
import browser
import ../cave { Cave }
import ../vector { Vector }
import ./brush {
  Pen, amber, draw_glow, draw_line, fill, stroke, trace_circle, trace_polygon, white,
}

const brass = "#6e4416"

// The chain hangs behind the plane of play, so it's drawn faintly.
pub fn draw_chain(pen: Pen, cave: Cave) {
  center = Vector.at(cave.lamp_center)
  pen.set_line_dash([7, 6])
  draw_line(pen, [center, Vector { x: center.x }], amber.css(0.13), 2.0)
  pen.set_line_dash(List<F64>())
}

pub fn draw_lamp(pen: Pen, cave: Cave, time: F64) {
  center = Vector.at(cave.lamp_center)
  corners = cave.lamp.corners.map(Vector.at)
  trace_polygon(pen, corners)
  fill(pen, "#d98a2e")
  stroke(pen, brass, 4.0)
  for corner in corners {
    draw_line(pen, [corner, center.mix(corner, 0.55)], brass, 2.0)
  }

  trace_polygon(pen, corners.map(corner => center.mix(corner, 0.55)))
  fill(pen, "#fff1c9")
  stroke(pen, brass, 1.5)

  pen.global_composite_operation = :lighter
  draw_glow(pen, center, 130.0 + 5.0 * (time * 2.1).sin(), amber, 0.6)
  pen.global_composite_operation = :source_over
}
