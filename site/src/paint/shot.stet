// The sling, the path that it's aimed along, and a seed in flight.
import browser
import ../aim { Aim }
import ../beam { Stance }
import ../cave { Cave, sling_radius }
import ../flight { Flight }
import ../vector { Vector }
import ./brush {
  Color, Pen, draw_glow, draw_line, fill, ice, stroke, trace_circle, trace_polygon, white,
}

const violet = Color { r: 196.0, g: 170.0, b: 255.0 }
const red = Color { r: 255.0, g: 110.0, b: 110.0 }

const dot_spacing = 17.0
const ghost_length = 300.0
const trail_steps = 26

pub fn draw_ring(pen: Pen, cave: Cave) {
  trace_polygon(pen, cave.ring.corners.map(Vector.at))
  fill(pen, "rgb(14 14 34 / 0.6)")
  stroke(pen, violet.css(0.85), 3.0)
}

// The band is drawn further back for more power.
pub fn draw_loaded_sling(pen: Pen, cave: Cave, aim: Aim) {
  center = Vector.at(cave.sling)
  fork = aim.direction().turned() * sling_radius
  seed = center - aim.direction() * (0.55 * F64(aim.power))
  draw_line(pen, [center + fork, seed, center - fork], violet.css(0.8), 2.0)
  draw_seed(pen, seed, aim.direction())
}

fn draw_seed(pen: Pen, center: Vector, heading: Vector) {
  (along, across) = (heading * 11.0, heading.turned() * 6.0)
  draw_glow(pen, center, 34.0, violet, 0.7)
  trace_polygon(pen, [center + along, center + across, center - along, center - across])
  fill(pen, white.css())
  trace_polygon(pen, [center + along, center + across, center - along])
  fill(pen, violet.css())
}

pub fn draw_preview(pen: Pen, flight: Flight, time: F64) {
  pen.set_line_dash([0.1, dot_spacing])
  pen.line_dash_offset = -time * 24.0
  draw_line(pen, flight.path, violet.mix(white, 0.35).css(), 4.6)
  pen.set_line_dash(List<F64>())
  for step in flight.rebounds {
    trace_circle(pen, flight.path[step], 6.0)
    stroke(pen, violet.css(0.8), 1.5)
  }

  match flight.landing {
    some(stance) => draw_ghost(pen, stance)
    none => draw_cross(pen, flight.path[flight.path.size - 1])
  }
}

// It shows which way the beam will grow, and fades out so as not to promise how far.
fn draw_ghost(pen: Pen, stance: Stance) {
  (root, heading) = (Vector.at(stance.root), Vector.at(stance.heading))
  (end, across) = (root + heading * ghost_length, heading.turned() * 8.0)
  fade = pen.create_linear_gradient(root.x, root.y, end.x, end.y)
  fade.add_color_stop(0, white.css(0.6))
  fade.add_color_stop(1, ice.css(0.0))
  neck = root + heading * 16.0
  trace_polygon(pen, [root, neck + across, end + across, end - across, neck - across])
  pen.fill_style = fade
  pen.fill()
  draw_glow(pen, root, 26.0, white, 0.9)
}

fn draw_cross(pen: Pen, center: Vector) {
  for arm in [Vector { x: 9.0, y: 9.0 }, Vector { x: 9.0, y: -9.0 }] {
    draw_line(pen, [center - arm, center + arm], red.css(), 4.0)
  }
}

pub fn draw_flight(pen: Pen, flight: Flight, step: Int) {
  for earlier in max(step - trail_steps, 0)..step {
    freshness = 1.0 - F64(step - earlier) / F64(trail_steps)
    draw_line(
      pen,
      flight.path[earlier..earlier + 2],
      violet.css(0.6 * freshness),
      1.0 + 4.0 * freshness,
    )
  }

  for rebound in flight.rebounds {
    age = F64(step - rebound) / 50.0
    if not (0.0 <= age < 1.0) { continue }
    trace_circle(pen, flight.path[rebound], 6.0 + 44.0 * age.sqrt())
    stroke(pen, violet.css(0.7 * (1.0 - age)), 2.0)
  }

  heading = (flight.path[max(step, 1)] - flight.path[max(step, 1) - 1]).unit()
  draw_seed(pen, flight.path[step], heading)
}
