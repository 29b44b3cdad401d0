// The canvas, and the drag that works the sling.
import browser
import ./aim { Aim }
import ./cave { Cave }
import ./glow { Glow }
import ./paint/scene { Scene }
import ./plan
import ./play
import ./point { Point }
import ./vector { Vector }

// A drag that's under way. Only the pointer that began it can move it or end it.
data Pull { pointer: Int, start: Vector, aim_before: Aim, has_skipped: Bool, is_taut: Bool = false }

var pull: Pull? = none

pub view Stage() {
  <div
    id="stage"
    class="stage"
    tabindex="-1"
    class.pulling={@pull is not none}
    on.pointerdown={begin_pull(event)}
    on.pointermove={move_pull(event)}
    on.pointerup={end_pull(event)}
    on.pointercancel={if @pull?.pointer == event.id { cancel_pull() }}
  >
    <div class="picture">
      <canvas
        key={play.save_key}
        role="img"
        aria-label="The cave, with {play.round.grove.beams.size.with_noun("beam")}"
        on.mount={await animate(element)}
      ></canvas>
      if play.open is :built_in(0) and play.round.shots.is_empty() {
        <Captions cave={play.round.grove.cave}/>
      }
    </div>
    <small class="turn-phone">"Turn sideways for a larger cave."</small>
  </div>
}

// These name the parts of the first cave, until the first seed is shot.
view Captions(cave: Cave) {
  <Caption at={cave.sling}>"Drag back anywhere, and let go"</Caption>
  <Caption at={cave.lamp_center}>"Lamp"</Caption>
  for i, alcove in cave.alcoves key i { <Caption at={alcove}>"Alcove"</Caption> }
}

view Caption(at: Point, children: view()) {
  <span
    class="caption"
    style.left="{100.0 * Vector.at(at).x / F64(plan.width)}%"
    style.top="{100.0 * (Vector.at(at).y + 72.0) / F64(plan.height)}%"
  >
    children()
  </span>
}

// Window.focus would scroll the page to the cave.
pub fn focus() {
  stage = document.get_element_by_id("stage") else panic("the stage is always drawn")
  stage.focus(prevent_scroll: true)
}

fn begin_pull(event: PointerEvent) {
  if event.button != 0 or (@pull is some(held) and held.pointer != event.id) { return }

  // If this pointer already has a pull, its release was lost, as it can be to a context menu.
  cancel_pull()
  was_busy = play.round.is_busy()
  play.skip_ahead()
  if play.round.can_flick() {
    @pull = Pull {
      pointer: event.id,
      start: place_of(event),
      aim_before: play.shown_aim,
      has_skipped: was_busy,
    }
  }
}

fn move_pull(event: PointerEvent) {
  held = @pull else return
  if held.pointer != event.id { return }
  full_length = (event.width / 5.0).clamp(130.0, 240.0)
  pulled = Aim.of_pull((place_of(event) - held.start) / full_length)
  play.set_shown_aim(pulled else held.aim_before)
  @pull = Pull { ..held, is_taut: pulled is not none }
}

fn end_pull(event: PointerEvent) {
  held = @pull else return
  if held.pointer != event.id { return }
  @pull = none
  if held.is_taut {
    play.flick()
  } else if not held.has_skipped {
    play.say("To shoot, drag away from your target and let go, as with a slingshot.")
  }
}

pub fn cancel_pull() {
  if @pull is some(held) { play.set_shown_aim(held.aim_before) }
  @pull = none
}

// A button that's let go in another window may never be reported.
task cancel_on_blur {
  loop {
    await Window.wait_for(["blur"])
    cancel_pull()
  }
}

fn place_of(event: PointerEvent) -> Vector { Vector { x: event.client_x, y: event.client_y } }

fn animate(canvas: HTMLCanvasElement) {
  var scene = new_scene(canvas)
  var glow = Glow {}, last_frame = 0.0
  loop {
    now = (await Window.next_frame()) / 1000.0
    glow = glow.after(play.light, min(now - last_frame, 0.25))
    last_frame = now

    // For someone who has asked for less motion, nothing drifts or twinkles.
    time = if Window.matches_media("(prefers-reduced-motion: reduce)") { 0.0 } else { now }
    if scene.needs_remaking() { scene = new_scene(canvas) }
    scene.draw(play.round, glow, time)

    // Letting go of a slack pull shoots nothing, so it shows no path.
    if play.preview is some(flight) and (@pull?.is_taut else true) {
      scene.draw_aim(play.round, play.played_aim, flight, time)
    }
  }
}

fn new_scene(canvas: HTMLCanvasElement) -> Scene {
  Scene(canvas, play.round.grove.cave, play.level.plan.is_mirrored)
}
