// The figures above the cave, and the controls below it.
import icons { Icon }
import ./aim { Aim }
import ./caves { levels }
import ./keys
import ./listing { Listing }
import ./picker { Stars }
import ./play
import ./progress { stars }
import ./sharing
import ./stage
import ./words

pub view Tally() {
  <dl class="tally">
    <div>
      <dt>"Alcoves lit"</dt><dd>"{play.light.lit_count()} of {play.light.alcoves.size}"</dd>
    </div>
    <div><dt>"Seeds"</dt><dd>"{play.round.shots.size}"</dd></div>
    <div>
      <dt>"Par"</dt>
      <dd class="par">
        if play.level.is_draft() { "–" } else { "{play.level.par()}" }
      </dd>
    </div>
    <div><dt>"Years"</dt><dd>{play.round.years.with_commas()}</dd></div>
  </dl>
}

pub view Controls() {
  <footer>
    <p role="status">{play.message}</p>
    <div class="history" on.keydown={keys.keep_space(event)}>
      <button class="ghost" disabled={not play.can_undo} on.click={play.undo_move()}>
        <Icon name={icons.undo_2}/>"Undo"
      </button>
      <button class="ghost" disabled={not play.can_start_over} on.click={play.start_over()}>
        <Icon name={icons.rotate_ccw}/>"Start over"
      </button>
    </div>
    if play.round.is_won() { <Victory/> } else { <Aiming/> }
    <div class="advice" on.keydown={keys.keep_space(event)}>
      <button
        class="ghost"
        disabled={play.round.is_won() or play.level.is_draft()}
        on.click={play.hint()}
      >
        <Icon name={icons.lightbulb}/>"Hint"
      </button>
    </div>
  </footer>
}

view Victory() {
  live seeds = play.round.shots.size

  <div class="victory" on.keydown={keys.keep_space(event)}>
    if not play.level.is_draft() {
      <Stars count={stars(@seeds, play.level.par())}/>
      <b>{words.against_par(@seeds, play.level.par())}</b>
    }
    match play.open {
      :built_in(index) => <NextCave next={(index + 1) % levels.size}/>
      :carved(_, carving) => {
        <button class="primary" disabled={play.level.is_draft()} on.click={sharing.share(carving)}>
          <Icon name={icons.link}/>"Share"
        </button>
      }
    }
  </div>
}

view NextCave(next: Int) {
  <button
    class="primary"
    on.click={
      play.enter(Listing.built_in(next).label())
      stage.focus()
    }
  >
    if next == 0 { "First cave" } else { "Next cave" }
    <Icon name={icons.arrow_right}/>
  </button>
}

view Aiming() {
  <div class="aiming">
    <label>
      <span>"Angle " <b>"{play.shown_aim.degrees().to_fixed(1)}°"</b></span>
      <input
        type="range"
        on.keydown={keys.keep_arrows(event)}
        aria-label="Angle"
        min="0"
        max="359.5"
        step="0.5"
        value={play.shown_aim.degrees()}
        on.input={play.set_shown_aim(play.shown_aim.at_degrees(value))}
      />
    </label>
    <label>
      <span>"Power " <b>"{play.shown_aim.power}"</b></span>
      <input
        type="range"
        on.keydown={keys.keep_arrows(event)}
        aria-label="Power"
        min="10"
        max="100"
        value={play.shown_aim.power}
        on.input={play.set_shown_aim(Aim { ..play.shown_aim, power: value })}
      />
    </label>
    <button class="primary" disabled={not play.round.can_flick()} on.click={play.flick()}>
      "Flick"
    </button>
  </div>
}
