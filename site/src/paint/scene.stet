// Puts the whole picture together, from the back to the front.
import browser
import ../aim { Aim }
import ../cave { Cave }
import ../flight { Flight }
import ../glow { Glow }
import ../grove { Grove }
import ../mineral { Mineral }
import ../plan
import ../round { Round }
import ../vector { Vector }
import ./alcove { Relic, draw_alcove, draw_relic }
import ./brush { Color, Layer, Pen, draw_glow, fit, is_lost, is_wiped }
import ./crystal
import ./lamp
import ./rock
import ./shot
import ./water

const firelight = Color { r: 186.0, g: 128.0, b: 66.0 }

pub type Scene {
  pen: Pen,
  scale: F64,
  depths: Layer,
  haze: water.Haze,
  // The depths with the haze over them, and the mineral that it shows.
  backdrop: Layer,
  mineral_shown: Mineral? = none,
  rock: Layer,
  // Soft light is drawn here first, where it's blurred by being coarse.
  lighting: Layer,
  was_lost: Bool = false,
}

// A scene is given everything as played, and a mirrored one turns that round to show it.
pub fn Scene.new(canvas: HTMLCanvasElement, cave: Cave, is_mirrored: Bool) -> Scene {
  scale = sharp_scale(canvas)
  scene = Scene {
    pen: fit(canvas, scale),
    scale,
    depths: Layer(0.5),
    haze: water.Haze(),
    backdrop: Layer(0.5),
    rock: Layer(scale),
    lighting: Layer(0.125),
  }

  if is_mirrored { scene.pen.transform(-1, 0, 0, 1, plan.width, 0) }
  rock.draw_depths(scene.depths.pen, cave)
  lamp.draw_chain(scene.depths.pen, cave)
  rock.draw_rock(scene.rock.pen, cave)
  scene
}

// Pixels to the centimeter. It goes in steps, so that resizing the window seldom repaints the rock.
fn sharp_scale(canvas: HTMLCanvasElement) -> F64 {
  exact = F64(canvas.client_width) * window.device_pixel_ratio / F64(plan.width)
  ((exact * 4.0).ceil() / 4.0).clamp(0.5, 2.0)
}

// Whether it needs another scale, or the browser has lost any of its canvases and can draw again.
// Ask at every frame, since each canvas goes and comes back in its own time.
pub fn Scene.needs_remaking(edit self) -> Bool {
  if sharp_scale(@pen.canvas) != @scale { return true }
  if is_lost(@pen) {
    @was_lost = true
    return false
  }

  pens = [@pen, @depths.pen, @backdrop.pen, @rock.pen, @lighting.pen]
  @was_lost or pens.any(is_wiped) or @haze.is_wiped()
}

// `time` is in seconds, and moves only what's decoration.
pub fn Scene.draw(edit self, round: Round, glow: Glow, time: F64) {
  grove = round.grove
  @update_backdrop(grove.mineral)
  @backdrop.copy_to(@pen)
  water.draw_specks(@pen, grove.mineral, time)
  water.draw_bubbles(@pen, time)
  @rock.copy_to(@pen)
  @draw_lighting(grove, glow)
  for i, center in grove.cave.alcoves {
    draw_alcove(@pen, Vector.at(center), relic_in(grove.cave, i), glow.alcoves[i], time)
    draw_relic(@pen, Vector.at(center), relic_in(grove.cave, i), glow.alcoves[i])
  }

  @draw_auras(grove, glow)
  for i, beam in grove.beams { crystal.draw_beam(@pen, beam, i, glow.beams[i]) }
  for i, beam in grove.beams { crystal.draw_glints(@pen, beam, i, glow.beams[i], time) }
  rock.draw_margins(@pen)
  lamp.draw_lamp(@pen, grove.cave, time)
  shot.draw_ring(@pen, grove.cave)
  if round.phase is :flying(flight, step) { shot.draw_flight(@pen, flight, step) }
}

fn Scene.update_backdrop(edit self, mineral: Mineral) {
  if @mineral_shown == mineral { return }
  @mineral_shown = mineral
  @depths.copy_to(@backdrop.pen)
  @haze.draw(@backdrop.pen, mineral)
}

fn Scene.draw_auras(self, grove: Grove, glow: Glow) {
  @lighting.clear()
  for i, beam in grove.beams { crystal.draw_aura(@lighting.pen, beam, glow.beams[i]) }
  @lighting.blend_into(@pen, :lighter)
}

// The relics take turns, and each cave starts at a different one.
fn relic_in(cave: Cave, alcove: Int) -> Relic {
  Relic.all[(alcove + cave.rock_faces.size + 2) % Relic.all.size]
}

// Dodging multiplies the colors under it, so the light brings out the rock's facets.
fn Scene.draw_lighting(self, grove: Grove, glow: Glow) {
  @lighting.clear()
  draw_glow(@lighting.pen, Vector.at(grove.cave.lamp_center), 460.0, firelight, 0.9)
  for i, beam in grove.beams {
    for cm in 0..beam.length_cm() by 70 {
      place = Vector.at(beam.tip) - Vector.at(beam.stance.heading) * F64(cm)
      draw_glow(@lighting.pen, place, 260.0, firelight, 0.42 * glow.beams[i])
    }
  }

  for i, center in grove.cave.alcoves {
    color = relic_in(grove.cave, i).color * 0.8
    draw_glow(@lighting.pen, Vector.at(center), 260.0, color, glow.alcoves[i])
  }

  @lighting.blend_into(@pen, :color_dodge)
}

pub fn Scene.draw_aim(self, round: Round, aim: Aim, preview: Flight, time: F64) {
  shot.draw_preview(@pen, preview, time)
  shot.draw_loaded_sling(@pen, round.grove.cave, aim)
}
