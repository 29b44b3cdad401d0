// The workshop's cave, drawn as it will be played, with a handle on each piece.
import browser
import ./glow { Glow }
import ./light { shine }
import ./paint/scene { Scene }
import ./piece { Piece, pieces }
import ./plan { Plan }
import ./round { Round }
import ./stage { sharp_scale }
import ./workshop

pub view Bench() {
  <div class="bench">
    <div class="picture">
      <canvas
        role="img"
        aria-label="The cave that you're carving"
        on.mount={await paint(element)}
      ></canvas>
      <Handles layout={workshop.sketch.plan} chosen={workshop.sketch.chosen}/>
    </div>
  </div>
}

view Handles(layout: Plan, chosen: Piece) {
  <svg viewBox="0 0 {plan.width} {plan.height}" aria-hidden="true">
    for i, patch in layout.patches key i {
      <circle class="reach" cx={patch.x} cy={patch.y} r={patch.radius}/>
    }
    for i, piece in pieces(layout) key i {
      (x, y) = piece.place(layout)
      <path class="handle" class.chosen={piece == chosen} d="M {x} {y} h 0"/>
    }
  </svg>
}

fn paint(canvas: HTMLCanvasElement) {
  var painted: (Plan, F64)? = none
  loop {
    _ = await Window.next_frame()
    (layout, scale) = (copy workshop.sketch.plan, sharp_scale(canvas))
    if painted == (layout, scale) { continue }
    round = Round(layout)
    var scene = Scene(canvas, scale, round.grove.cave)
    scene.draw(round, Glow {}.after(shine(round.grove), 0.0), 0.0)
    painted = (layout, scale)
  }
}
