import icons { Icon }
import router
import widgets/dialog
import widgets/tooltips
import ./help { Help }
import ./keys
import ./panel { Controls, Tally }
import ./picker { Picker }
import ./play
import ./saves
import ./sharing { SharedLink }
import ./stage { Stage }
import ./toolbox { Workshop }
import ./workshop

view Page() {
  <main class="dark" on.keydown={if not workshop.is_open { keys.press(event) }}>
    if workshop.is_open { <Workshop/> } else { <Game/> }
    <tooltips.Tooltips/>
    <SharedLink/>
    <dialog.ConfirmDialog/>
  </main>
}

task ask_before_losing_work {
  run while workshop.has_edits or saves.has_unsaved_caves

  await router.ask_before_leaving("Leave without saving?")
}

view Game() {
  <header>
    <hgroup><h1>"Seeds for a Crystal Cave"</h1><h2>{play.level.name}</h2></hgroup>
    <Tally/>
    <Menu/>
  </header>
  <Stage/>
  <Controls/>
}

view Menu() {
  var shows_caves = false
  var shows_help = false

  <div class="menu" on.keydown={keys.keep_space(event)}>
    <button class="ghost" on.click={@shows_caves = true}><Icon name={icons.map}/>"Caves"</button>
    <button
      class="ghost icon"
      aria-label="Mute"
      aria-pressed={saves.is_muted}
      data-tip="Mute"
      on.click={saves.toggle_mute()}
    >
      <Icon name={if saves.is_muted { icons.volume_x } else { icons.volume_2 }}/>
    </button>
    <button
      class="ghost icon"
      aria-label="How to play"
      data-tip="How to play"
      on.click={@shows_help = true}
    >
      <Icon name={icons.circle_question_mark}/>
    </button>
  </div>
  if @shows_caves { <Picker on.close={@shows_caves = false}/> }
  if @shows_help { <Help on.close={@shows_help = false}/> }
}
