// The list of caves, with a map and the best score of each.
import icons { Icon }
import widgets/dialog
import ./carving { Carving }
import ./cave { Cave }
import ./caves { levels }
import ./collection
import ./listing { Listing }
import ./paint/svg { svg_points }
import ./plan
import ./play
import ./progress { most_stars, stars }
import ./saves
import ./sharing
import ./titled_dialog { TitledDialog }
import ./vector { Vector }
import ./workshop

pub view Picker(on.close) {
  live earned = listing.built_in_caves().sum(cave => stars_in(cave))

  <TitledDialog
    class="picker"
    aria-label="Caves"
    heading="Caves"
    note="{@earned} of {levels.size * most_stars} stars"
    on.close={on.close()}
  >
    <ul>
      for cave in listing.built_in_caves() key cave.label() {
        <li><Card cave={cave} on.enter={on.close()}/></li>
      }
    </ul>
    <div class="row">
      <h3>"Your caves"</h3>
      <div class="row end">
        <button on.click={workshop.carve_copy()}><Icon name={icons.pickaxe}/>"Carve a copy"</button>
        <button
          on.click={
            collection.mirror_cave()
            on.close()
          }
        >
          <Icon name={icons.flip_vertical_2}/>"Mirror a copy"
        </button>
      </div>
    </div>
    if collection.own_caves.is_empty() {
      <p class="muted">"Caves that you carve, or that friends send you, are kept here."</p>
    } else {
      <ul class="own">
        for cave in collection.own_caves key cave.label() {
          <li>
            <Card cave={cave} on.enter={on.close()}/>
            if cave is :carved(id, carving) { <Actions id={id} carving={carving}/> }
          </li>
        }
      </ul>
    }
  </TitledDialog>
}

view Card(cave: Listing, on.enter) {
  live level = cave.level()
  live is_open = cave.label() == play.open.label()

  <button
    class="plain"
    aria-current={@is_open}
    autofocus={@is_open}
    on.click={
      play.enter(cave.label())
      on.enter()
    }
  >
    <Chart cave={Cave.as_shown(@level.plan)} is_lit={stars_in(cave) > 0}/>
    <b>{@level.name}</b>
    <small>
      <span>
        if @level.is_draft() { "Draft" } else { "Par {@level.par()}" }
        if saves.best.get(cave.save_key()) is some(best) { " · Best {best}" }
      </span>
      if not @level.is_draft() { <Stars count={stars_in(cave)}/> }
    </small>
  </button>
}

view Actions(id: Str, carving: Carving) {
  <div class="actions">
    if not carving.is_received {
      <button
        class="ghost small"
        aria-label="Edit {carving.name}"
        on.click={workshop.edit_cave(id, carving)}
      >
        "Edit"
      </button>
    }
    <button
      class="ghost small"
      aria-label="Share {carving.name}"
      disabled={carving.is_draft()}
      on.click={sharing.share(carving)}
    >
      "Share"
    </button>
    <button
      class="ghost small"
      aria-label="Delete {carving.name}"
      on.click={await ask_to_delete(id, carving.name)}
    >
      "Delete"
    </button>
  </div>
}

fn ask_to_delete(take id: Text, take name: Text) {
  detail = "Its layout, beams and best score will be gone for good."
  if await dialog.confirm(
    "Delete {name}?",
    detail: detail,
    accept: "Delete",
    is_destructive: true,
  ) {
    collection.delete_cave(id)
  }
}

fn stars_in(cave: Listing) -> Int {
  level = cave.level()
  if not level.is_draft() and saves.best.get(cave.save_key()) is some(best) {
    stars(best, level.par())
  } else {
    0
  }
}

pub view Stars(count: Int) {
  <span class="stars" role="img" aria-label="{count} of {most_stars} stars">
    for star in 0..most_stars {
      <span class.earned={star < count}><Icon name={icons.star}/></span>
    }
  </span>
}

view Chart(cave: Cave, is_lit: Bool) {
  <svg class="chart" class.lit={is_lit} viewBox="0 0 {plan.width} {plan.height}" aria-hidden="true">
    for i, outline in cave.outlines key i {
      <polygon class={if i == 0 { "water" } else { "boulder" }} points={svg_points(outline)}/>
    }
    for i, place in cave.alcoves.map(Vector.at) key i {
      <circle class="alcove" cx={place.x} cy={place.y} r="42"/>
    }
    <circle
      class="lamp"
      cx={Vector.at(cave.lamp_center).x}
      cy={Vector.at(cave.lamp_center).y}
      r="34"
    />
  </svg>
}
