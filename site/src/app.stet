import browser
import ./caves { levels }
import ./paint/scene { Scene }
import ./round { Round }

var round = Round(levels[0].plan)

fn animate(canvas: HTMLCanvasElement) {
  scene = Scene(canvas, 1.0, @round.grove.cave)
  loop { scene.draw(@round, (await Window.next_frame()) / 1000.0) }
}

view Page() {
  <main class="dark">
    <div class="stage">
      <canvas role="img" aria-label="The cave" on.mount={await animate(element)}></canvas>
    </div>
  </main>
}
