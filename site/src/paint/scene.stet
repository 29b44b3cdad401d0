// Puts the whole picture together, from the back to the front.
import browser
import ../cave { Cave }
import ../round { Round }
import ./brush { Layer, Pen, fit }
import ./lamp
import ./rock
import ./water

pub type Scene { pen: Pen, depths: Layer, haze: Layer, rock: Layer }

// `scale` is in pixels to the centimeter.
pub fn Scene.new(canvas: HTMLCanvasElement, scale: F64, cave: Cave) -> Scene {
  scene = Scene {
    pen: fit(canvas, scale),
    depths: Layer(0.5),
    haze: water.haze_layer(),
    rock: Layer(scale),
  }

  rock.draw_depths(scene.depths.pen, cave)
  lamp.draw_chain(scene.depths.pen, cave)
  rock.draw_rock(scene.rock.pen, cave)
  scene
}

// `time` is in seconds, and moves only what's decoration.
pub fn Scene.draw(self, round: Round, time: F64) {
  @depths.copy_to(@pen)
  water.draw_mineral(@pen, @haze, round.grove.mineral, time)
  water.draw_bubbles(@pen, time)
  @rock.copy_to(@pen)
  lamp.draw_lamp(@pen, round.grove.cave, time)
}
