// The list of caves, with a map and the best score of each.
import icons { Icon }
import widgets/dialog
import ./cave { Cave }
import ./caves { Level, levels }
import ./plan
import ./play
import ./progress { most_stars, stars }
import ./vector { Vector }

pub view Picker(on.close) {
  live earned = levels.sum(level => stars_in(level))

  <dialog.Dialog class="picker" aria-label="Caves" on.close={on.close()}>
    <div class="row">
      <h2>"Caves"</h2>
      <p class="muted">"{@earned} of {levels.size * most_stars} stars"</p>
      <button class="ghost icon end" aria-label="Close" on.click={on.close()}>
        <Icon name={icons.x}/>
      </button>
    </div>
    <ul>
      for index, level in levels {
        <li>
          <button
            class="plain"
            aria-current={index == play.level_index}
            autofocus={index == play.level_index}
            on.click={
              play.enter(index)
              on.close()
            }
          >
            <Chart cave={Cave(level.plan)} is_lit={stars_in(level) > 0}/>
            <b>{level.name}</b>
            <small>
              <span>
                "Par {level.par()}"
                if play.best.get(level.name) is some(best) { " · Best {best}" }
              </span>
              <Stars count={stars_in(level)}/>
            </small>
          </button>
        </li>
      }
    </ul>
  </dialog.Dialog>
}

fn stars_in(level: Level) -> Int {
  play.best.get(level.name).map(best => stars(best, level.par())) else 0
}

pub view Stars(count: Int) {
  <span class="stars" role="img" aria-label="{count} of {most_stars} stars">
    for star in 0..most_stars {
      <span class.earned={star < count}><Icon name={icons.star}/></span>
    }
  </span>
}

view Chart(cave: Cave, is_lit: Bool) {
  <svg class="chart" class.lit={is_lit} viewBox="0 0 {plan.width} {plan.height}" aria-hidden="true">
    for i, outline in cave.outlines key i {
      <polygon
        class={if i == 0 { "water" } else { "boulder" }}
        points={outline.map(Vector.at).map(place => "{place.x},{place.y}").join(" ")}
      />
    }
    for i, place in cave.alcoves.map(Vector.at) key i {
      <circle class="alcove" cx={place.x} cy={place.y} r="42"/>
    }
    <circle
      class="lamp"
      cx={Vector.at(cave.lamp_center).x}
      cy={Vector.at(cave.lamp_center).y}
      r="34"
    />
  </svg>
}
