// The rock and the far side of the cave. They never change, so they're painted once.
import browser
import math { pi, tau }
import ../cave { Cave }
import ../plan
import ../point { Segment, grains_per_cm }
import ../vector { Vector }
import ./brush { Color, Pen, add_line, fill, ice, noise, stroke, trace_polygon }

// This is also the page's background, so the picture has no edge.
const night = Color { r: 8.0, g: 10.0, b: 15.0 }
const limestone = Color { r: 58.0, g: 58.0, b: 62.0 }

const facet_size = 38
const lit_depth = 120

// The rock goes in front of the water, so this leaves a hole for that.
pub fn draw_rock(pen: Pen, cave: Cave) {
  draw_facets(pen, cave)
  trace_water(pen, cave)
  stroke(pen, limestone.css(0.55), 14.0)
  stroke(pen, "#78787e", 3.0)
  for i, face in cave.rock_faces { draw_crust(pen, face.edge(0), i) }

  pen.save()
  trace_water(pen, cave)
  pen.clip(:evenodd)
  pen.clear_rect(0, 0, plan.width, plan.height)
  for band in 1..=14 { stroke(pen, "rgb(2 6 12 / 0.055)", F64(band * band) * 0.8) }
  pen.restore()
}

// Light that spills to the edge of the picture fades into the page.
pub fn draw_margins(pen: Pen) {
  (right, bottom) = (F64(plan.width), F64(plan.height))
  corners = [Vector {}, Vector { x: right }, Vector { x: right, y: bottom }, Vector { y: bottom }]
  for i, from in corners {
    to = corners[(i + 1) % corners.size]
    inward = (to - from).unit().turned() * 44.0
    fade = pen.create_linear_gradient(from.x, from.y, from.x + inward.x, from.y + inward.y)
    fade.add_color_stop(0, night.css())
    fade.add_color_stop(1, night.css(0.0))
    trace_polygon(pen, [from, to, to + inward, from + inward])
    pen.fill_style = fade
    pen.fill()
  }
}

// Chips of old gypsum that are set in the rock beside a face.
fn draw_crust(pen: Pen, face: Segment, face_key: Int) {
  (from, to) = (Vector.at(face.from), Vector.at(face.to))
  for i in 0..((to - from).length() / 5.0).to_int_clamped(0, 200) {
    foot = from.mix(to, noise(face_key, i))
    along =
      Vector.toward(tau * noise(face_key + 300, i)) * (4.0 + 16.0 * noise(i, face_key).powi(3))
    waist = foot + along * 0.6
    trace_polygon(pen, [
      foot,
      waist + along.turned() * 0.2,
      foot + along,
      waist - along.turned() * 0.2,
    ])
    fill(pen, ice.css(0.06 + 0.2 * noise(i + 7, face_key)))
  }
}

// The path has to be filled or clipped by the even-odd rule, which leaves the boulders out.
fn trace_water(pen: Pen, cave: Cave) {
  pen.begin_path()
  for outline in cave.outlines {
    add_line(pen, outline.map(Vector.at))
    pen.close_path()
  }
}

fn draw_facets(pen: Pen, cave: Cave) {
  pen.fill_style = night.css()
  pen.fill_rect(0, 0, plan.width, plan.height)
  for row in 0..=plan.height / facet_size {
    for column in 0..=plan.width / facet_size {
      (a, b) = (knot(column, row), knot(column + 1, row))
      (c, d) = (knot(column + 1, row + 1), knot(column, row + 1))
      halves = if noise(row, column) < 0.5 {
        [[a, b, c], [a, c, d]]
      } else {
        [[a, b, d], [b, c, d]]
      }

      for half, corners in halves {
        shade = nearness(cave, (corners[0] + corners[1] + corners[2]) / 3.0)
        color = night.mix(limestone, shade * (0.5 + 0.5 * noise(column * 2 + half, row + 90))).css()
        trace_polygon(pen, corners)
        fill(pen, color)
        stroke(pen, color, 0.8)
      }
    }
  }
}

fn knot(column: Int, row: Int) -> Vector {
  jitter = Vector { x: noise(column, row + 17) - 0.5, y: noise(column + 41, row) - 0.5 }
  (Vector { x: F64(column), y: F64(row) } + jitter * 0.8) * F64(facet_size)
}

// It's 1 at the water's edge, and 0 deep in the rock and at the edge of the picture.
fn nearness(cave: Cave, place: Vector) -> F64 {
  point = place.to_point()
  depth = lit_depth.partition_point(cm => {
    not cave.rock_faces.any(face => face.edge(0).is_near(point, cm * grains_per_cm))
  })

  margin = min(min(place.x, F64(plan.width) - place.x), min(place.y, F64(plan.height) - place.y))
  (1.0 - F64(depth) / F64(lit_depth)).pow(1.5) * ((margin - 16.0) / 50.0).clamp(0.0, 1.0)
}

pub fn draw_depths(pen: Pen, cave: Cave) {
  water = pen.create_linear_gradient(0, 0, 0, plan.height)
  water.add_color_stop(0, "#06101d")
  water.add_color_stop(1, "#081a21")
  pen.fill_style = water
  pen.fill_rect(0, 0, plan.width, plan.height)
  for i in 0..16 { draw_far_beam(pen, i, cave.rock_faces.size) }
}

// One of the old giants that loom far behind the plane of play.
fn draw_far_beam(pen: Pen, index: Int, cave_key: Int) {
  is_hanging = index % 3 == 0
  root = Vector {
    x: F64(plan.width) * noise(index, cave_key),
    y: if is_hanging { 0.0 } else { F64(plan.height) },
  }

  lean = (noise(index, cave_key + 1) - 0.5) * 1.9
  along = Vector.toward(lean + if is_hanging { pi / 2.0 } else { -pi / 2.0 })
  tip = root + along * (380.0 + 480.0 * noise(index, cave_key + 2))
  half_width = 24.0 + 30.0 * noise(index, cave_key + 3)
  for side in [-1.0, 1.0] {
    out = along.turned() * (side * half_width)
    trace_polygon(pen, [root, root + out, tip + out - along * half_width * 1.6, tip])
    fill(pen, ice.css(0.018 + 0.008 * side))
  }
}
