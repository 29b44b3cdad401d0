// The workshop's screen, and its fields and buttons.
import icons { Icon }
import ./bench { Bench }
import ./entries { Entries }
import ./piece { pieces }
import ./workshop

pub view Workshop() {
  <div class="workshop" on.keydown={press(event)}>
    <div class="row">
      <h2 tabindex="-1" autofocus>"Workshop"</h2>
      <button class="ghost end" disabled={not workshop.has_edits} on.click={workshop.undo_edit()}>
        <Icon name={icons.undo_2}/>"Undo"
      </button>
    </div>
    <Bench/>
    <p id="refusal" role="status" class.refused={workshop.refusal is not none}>
      {workshop.refusal else "Drag a handle, or choose a piece and type its place."}
    </p>
    <aside><PieceForm/><Additions/><Finish/></aside>
  </div>
}

fn press(event: KeyEvent) {
  if event.key == "z" and not event.in_text_field and not event.repeat { workshop.undo_edit() }
}

view PieceForm() {
  live layout = workshop.sketch.plan
  live chosen = workshop.sketch.chosen
  live all = pieces(@layout)

  <form on.submit={_ = workshop.apply_entries()}>
    <label>
      "Piece"
      <select
        value={@all.find(@chosen) else panic("it's in the plan")}
        on.change={workshop.choose(@all[value])}
      >
        for i, piece in @all key i {
          (x, y) = piece.place(@layout)
          <option value={i}>"{piece.title(@layout)} at {x}, {y}"</option>
        }
      </select>
    </label>
    <div class="fields">
      <Number
        label="X"
        text={workshop.entries.x}
        on.type={workshop.set_entries(Entries { ..workshop.entries, x: value })}
      />
      <Number
        label="Y"
        text={workshop.entries.y}
        on.type={workshop.set_entries(Entries { ..workshop.entries, y: value })}
      />
      if @chosen is :patch(_) {
        <Number
          label="Radius"
          text={workshop.entries.radius}
          on.type={workshop.set_entries(Entries { ..workshop.entries, radius: value })}
        />
        <Number
          label="Richness"
          text={workshop.entries.richness}
          on.type={workshop.set_entries(Entries { ..workshop.entries, richness: value })}
        />
      }
      <button>"Place"</button>
    </div>
    <small class="muted">"X and Y are centimeters from the top left."</small>
  </form>
  <div class="row">
    <button disabled={@chosen is not :turn(_)} on.click={workshop.make(:toggle_alcove)}>
      if @chosen is :turn(index) and @layout.wall[index] is :alcove(_, _) {
        "Turn into a corner"
      } else {
        "Turn into an alcove"
      }
    </button>
    <button disabled={@chosen is :lamp | :sling} on.click={workshop.make(:remove)}>"Remove"</button>
  </div>
}

view Number(label: Str, text: Str, on.type: Text) {
  <label>
    {label}
    <input inputmode="numeric" autocomplete="off" value={text} on.input={on.type(value)}/>
  </label>
}

view Additions() {
  <div class="row">
    <button on.click={workshop.make(:add_corner)}>"Add corner"</button>
    <button on.click={workshop.make(:add_boulder)}>"Add boulder"</button>
    <button on.click={workshop.make(:add_patch)}>"Add patch"</button>
  </div>
  <form on.submit={_ = workshop.apply_entries()}>
    <div class="fields">
      <Number
        label="Water's richness"
        text={workshop.entries.water}
        on.type={workshop.set_entries(Entries { ..workshop.entries, water: value })}
      />
      <button>"Set"</button>
    </div>
  </form>
}

view Finish() {
  <label>
    "Name"
    <input autocomplete="off" value={workshop.sketch.name} on.input={workshop.type_name(value)}/>
  </label>
  if workshop.warning is some(warning) { <p class="warning" role="alert">{warning}</p> }
  <div class="row">
    <button class="end" on.click={workshop.cancel()}>"Cancel"</button>
    <button class="primary" on.click={workshop.save()}>"Save"</button>
  </div>
}
