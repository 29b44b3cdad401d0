// Puts the whole picture together, from the back to the front.
import browser
import ../aim { Aim }
import ../cave { Cave }
import ../flight { Flight }
import ../light { Light }
import ../round { Round }
import ./brush { Layer, Pen, fit }
import ./crystal
import ./lamp
import ./rock
import ./shot
import ./water

pub type Scene { pen: Pen, depths: Layer, haze: Layer, rock: Layer }

// `scale` is in pixels to the centimeter.
pub fn Scene.new(canvas: HTMLCanvasElement, scale: F64, cave: Cave) -> Scene {
  scene = Scene {
    pen: fit(canvas, scale),
    depths: Layer(0.5),
    haze: water.haze_layer(),
    rock: Layer(scale),
  }

  rock.draw_depths(scene.depths.pen, cave)
  lamp.draw_chain(scene.depths.pen, cave)
  rock.draw_rock(scene.rock.pen, cave)
  scene
}

// `time` is in seconds, and moves only what's decoration.
pub fn Scene.draw(self, round: Round, light: Light, time: F64) {
  @depths.copy_to(@pen)
  water.draw_mineral(@pen, @haze, round.grove.mineral, time)
  water.draw_bubbles(@pen, time)
  @rock.copy_to(@pen)
  for i, beam in round.grove.beams {
    crystal.draw_beam(@pen, beam, i, if light.beams[i] is none { 0.0 } else { 1.0 })
  }

  lamp.draw_lamp(@pen, round.grove.cave, time)
  shot.draw_ring(@pen, round.grove.cave)
  if round.phase is :flying(flight, step) { shot.draw_flight(@pen, flight, step) }
}

pub fn Scene.draw_aim(self, round: Round, aim: Aim, preview: Flight, time: F64) {
  shot.draw_preview(@pen, preview, time)
  shot.draw_loaded_sling(@pen, round.grove.cave, aim)
}
