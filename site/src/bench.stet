// The workshop's cave, drawn as it will be played, with a handle on each piece.
import browser
import ./cave { Cave }
import ./flaw { flaw_in }
import ./glow { Glow }
import ./light { shine }
import ./paint/scene { Scene }
import ./paint/svg { svg_points }
import ./piece { piece_at, pieces }
import ./plan
import ./round { Round }
import ./vector { Vector }
import ./workshop

// Only the pointer that began a drag can move it or end it. One that stays within a few pixels
// of its start only chooses the piece.
data Grip { pointer: Int, start: Vector, has_moved: Bool = false }

var grip: Grip? = none

pub view Bench() {
  <div class="bench">
    <div
      class="picture"
      tabindex="-1"
      on.pointerdown={grab(event)}
      on.pointermove={drag(event)}
      on.pointerup={let_go(event)}
      on.pointercancel={if @grip?.pointer == event.id { cancel_drag() }}
      on.keydown.escape={cancel_drag()}
    >
      <canvas
        role="img"
        aria-label="The cave that you're carving"
        on.mount={await paint(element)}
      ></canvas>
      <Handles/>
    </div>
  </div>
}

// Painting the rock is slow, so a drag is shown in outline, which is red where it would be refused.
view Handles() {
  live chosen = workshop.sketch.chosen
  live layout =
    workshop.held.map(to => @chosen.moved(workshop.sketch.plan, to)) else workshop.sketch.plan

  <svg viewBox="0 0 {plan.width} {plan.height}" aria-hidden="true">
    if workshop.held is not none {
      cave = Cave.as_shown(@layout)
      <g class="dragged" class.unsound={flaw_in(@layout) is not none}>
        for i, outline in cave.outlines + [cave.lamp.corners, cave.ring.corners] key i {
          <polygon points={svg_points(outline)}/>
        }
      </g>
    }
    for i, patch in @layout.patches key i {
      <circle class="reach" cx={patch.x} cy={patch.y} r={patch.radius}/>
    }
    for i, piece in pieces(@layout) key i {
      (x, y) = piece.place(@layout)
      <path class="handle" class.chosen={piece == @chosen} d="M {x} {y} h 0"/>
    }
  </svg>
}

fn grab(event: PointerEvent) {
  if event.button != 0 or (workshop.held is not none and @grip?.pointer != event.id) { return }

  // If this pointer already has a grip, its release was lost, as it can be to a context menu.
  cancel_drag()
  if not workshop.apply_entries() { return }

  // A press anywhere on the lamp, the ring or an alcove is near enough, however large they're
  // drawn.
  reach = max(in_cm(event, if event.touch { 24.0 } else { 14.0 }), 46)
  at = (in_cm(event, event.x), in_cm(event, event.y))
  workshop.choose(piece_at(workshop.sketch.plan, at, reach, workshop.sketch.chosen) else return)
  workshop.hold(workshop.sketch.chosen.place(workshop.sketch.plan))
  @grip = Grip { pointer: event.id, start: Vector { x: event.x, y: event.y } }
}

fn drag(event: PointerEvent) {
  held = @grip else return
  if held.pointer != event.id or workshop.held is none { return }
  offset = Vector { x: event.x, y: event.y } - held.start
  if not held.has_moved and offset.length() < 4.0 { return }
  (x, y) = workshop.sketch.chosen.place(workshop.sketch.plan)
  workshop.hold((x + in_cm(event, offset.x), y + in_cm(event, offset.y)))
  @grip = Grip { ..held, has_moved: true }
}

fn let_go(event: PointerEvent) {
  if @grip?.pointer != event.id { return }
  @grip = none
  if workshop.held is not none { _ = workshop.apply_entries() }
}

fn cancel_drag() {
  @grip = none
  workshop.cancel_drag()
}

// A button that's let go in another window may never be reported.
task cancel_on_blur {
  loop {
    await Window.wait_for(["blur"])
    cancel_drag()
  }
}

// The limits are far outside the cave, and near enough that its outline can still be drawn.
fn in_cm(event: PointerEvent, pixels: F64) -> Int {
  (pixels * F64(plan.width) / event.width).round().to_int_clamped(-9999, 9999)
}

fn paint(canvas: HTMLCanvasElement) {
  var scene = new_scene(canvas), painted = copy workshop.sketch.plan
  loop {
    _ = await Window.next_frame()
    if scene.needs_remaking() or painted != workshop.sketch.plan {
      scene = new_scene(canvas)
      painted = workshop.sketch.plan
    }
  }
}

// Nothing moves in the workshop, so a scene is drawn just once.
fn new_scene(canvas: HTMLCanvasElement) -> Scene {
  round = Round(workshop.sketch.plan)
  var scene = Scene(canvas, round.grove.cave, workshop.sketch.plan.is_mirrored)
  scene.draw(round, Glow {}.after(shine(round.grove), 0.0), 0.0)
  scene
}
