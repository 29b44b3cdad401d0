// Small helpers for drawing in centimeters.
import browser
import math { tau }
import ../plan
import ../vector { Vector }

pub type Pen = CanvasRenderingContext2D

// Red, green and blue, each from 0 to 255.
pub data Color { r: F64, g: F64, b: F64 }
pub Color is vector

pub fn Color.css(self, alpha: F64 = 1.0) -> Text {
  "rgb({@r.round()} {@g.round()} {@b.round()} / {alpha.round_to(3)})"
}

pub fn Color.mix(self, other: Color, fraction: F64) -> Color { self + (other - self) * fraction }

pub const white = Color { r: 255.0, g: 255.0, b: 255.0 }
pub const amber = Color { r: 255.0, g: 184.0, b: 88.0 }
pub const ice = Color { r: 168.0, g: 208.0, b: 232.0 }

// A number from 0 to 1 that looks random, but is always the same for the same two numbers.
pub fn noise(a: Int, b: Int) -> F64 {
  ((F64(a) * 127.1 + F64(b) * 311.7).sin() * 43758.5453).floor_mod(1.0)
}

// Sizes a canvas to hold the whole cave, at `scale` pixels to the centimeter.
pub fn fit(canvas: HTMLCanvasElement, scale: F64) -> Pen {
  canvas.width = (F64(plan.width) * scale).ceil()
  canvas.height = (F64(plan.height) * scale).ceil()
  pen = canvas.get_context("2d") else panic("this browser can't draw on a canvas")
  pen.scale(scale, scale)
  pen.line_join = :round
  pen.line_cap = :round
  pen
}

// Whether the browser's graphics are down. A browser that can't say never loses a canvas.
pub fn is_lost(pen: Pen) -> Bool {
  pen.is_context_lost() catch _ { false }
}

// A canvas comes back from that empty, and without what `fit` gave its pen.
pub fn is_wiped(pen: Pen) -> Bool { is_lost(pen) or pen.line_join != :round }

// A canvas that's off the page. One with a small scale blurs as it's stretched, at almost no cost.
pub data Layer { pen: Pen, scale: F64 }

pub fn Layer.new(scale: F64) -> Layer {
  Layer { pen: fit(document.create_element("canvas"), scale), scale }
}

pub fn Layer.clear(self) {
  @pen.clear_rect(0, 0, F64(@pen.canvas.width) / @scale, F64(@pen.canvas.height) / @scale)
}

pub fn Layer.copy_to(self, pen: Pen) {
  canvas = @pen.canvas
  pen.draw_image(canvas, 0, 0, F64(canvas.width) / @scale, F64(canvas.height) / @scale)
}

pub fn Layer.blend_into(self, pen: Pen, blend: GlobalCompositeOperation) {
  pen.global_composite_operation = blend
  @copy_to(pen)
  pen.global_composite_operation = :source_over
}

// Adds a line through the places to the pen's path.
pub fn add_line(pen: Pen, places: [Vector]) {
  for i, place in places {
    if i == 0 { pen.move_to(place.x, place.y) } else { pen.line_to(place.x, place.y) }
  }
}

pub fn trace_polygon(pen: Pen, corners: [Vector]) {
  pen.begin_path()
  add_line(pen, corners)
  pen.close_path()
}

pub fn trace_circle(pen: Pen, center: Vector, radius: F64) {
  pen.begin_path()
  pen.arc(center.x, center.y, radius, 0, tau)
}

pub fn fill(pen: Pen, color: Str) {
  pen.fill_style = color
  pen.fill()
}

pub fn stroke(pen: Pen, color: Str, width: F64) {
  pen.stroke_style = color
  pen.line_width = width
  pen.stroke()
}

pub fn draw_line(pen: Pen, places: [Vector], color: Str, width: F64) {
  pen.begin_path()
  add_line(pen, places)
  stroke(pen, color, width)
}

// A round patch of color that fades to nothing at its edge.
pub fn draw_glow(pen: Pen, center: Vector, radius: F64, color: Color, alpha: F64) {
  fade = pen.create_radial_gradient(center.x, center.y, 0, center.x, center.y, radius)
  for stop in [0.0, 0.25, 0.5, 0.75, 1.0] {
    fade.add_color_stop(stop, color.css(alpha * (1.0 - stop).powi(2)))
  }

  pen.fill_style = fade
  pen.fill_rect(center.x - radius, center.y - radius, radius * 2.0, radius * 2.0)
}
