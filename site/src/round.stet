// One try at a cave. Each seed flies, and then six centuries pass. All of it is as played.
import ./aim { Aim }
import ./beam { Beam, Step }
import ./cave { Cave }
import ./flight { Flight, fly, steps_per_second }
import ./grove { Grove, Obstacle }
import ./light { is_lit, shine }
import ./plan { Plan }

pub const seeds_in_pouch = 12

// Beams grow a segment in a season, and a layer on each side in every sixteenth.
const years_per_season = 3
const seasons_per_layer = 16
const seasons_per_seed = 200
const seasons_per_second = 64.0

// Each phase that takes time counts the steps or the seasons that have gone by.
pub type Phase = aiming | flying(flight: Flight, step: Size) | growing(season: Size)

// Why a beam isn't any longer than it is. One that has starved only at its tip may still thicken.
pub type Fate = met(Obstacle) | starved | starved_at_tip | still_growing

pub type Round {
  pub readonly grove: Grove,
  pub readonly shots: List<Aim> = [],
  pub readonly years: Int = 0,
  pub readonly phase: Phase = :aiming,
  // Seconds that have passed, but are too few for the next step or season.
  spare_seconds: F64 = 0.0,
}
  claim @shots.size <= seeds_in_pouch
  // Each shot plants one beam, and is given 600 years.
  claim match @phase {
    :aiming => @grove.beams.size == @shots.size and @years == 600 * @shots.size
    :flying(_, _) => @grove.beams.size == @shots.size - 1 and @years == 600 * (@shots.size - 1)
    :growing(season) => @grove.beams.size == @shots.size
      and season < seasons_per_seed
      and @years == 600 * (@shots.size - 1) + 3 * season
  }
  claim every method { @grove.is_later_than(old @grove) }
  // A seed that's in flight will land, and will find room.
  claim if @phase is :flying(flight, _) {
    flight.landing is some(stance) and @grove.has_room_for_seed(stance)
  }

pub fn Round.new(plan: Plan) -> Round {
  cave = Cave.as_played(plan)
  Round { grove: Grove(cave, cave.dissolve(plan.as_played())) }
}

pub fn Round.is_busy(self) -> Bool { @phase is not :aiming }

pub fn Round.is_won(self) -> Bool {
  // A cave is won when the centuries have ended, and a chain joins every alcove to the lamp.
  claim result
    == (@phase is :aiming
      and every alcove in 0..@grove.cave.alcoves.size { is_lit(@grove, alcove) })

  not @is_busy() and shine(@grove).is_complete()
}

pub fn Round.can_flick(self) -> Bool {
  claim result
    == (@phase is :aiming
      and @shots.size < 12
      and any alcove in 0..@grove.cave.alcoves.size { not is_lit(@grove, alcove) })

  not @is_busy() and not @is_won() and @shots.size < seeds_in_pouch
}

// Returns false, and keeps the seed, if it can't be flicked now or would find no room to grow.
pub fn Round.flick(edit self, aim: Aim) -> Bool {
  claim result == ((old self).can_flick() and fly(old @grove, aim).landing is not none)
  claim if result {
    @phase is :flying(flight, 0) and flight.landing == fly(old @grove, aim).landing
  }

  claim if result { @shots == old @shots + [aim] } else { identical(self, old self) }

  if not @can_flick() { return false }
  flight = fly(@grove, aim)
  if flight.landing is none { return false }
  @shots.push(aim)
  @phase = :flying(flight, 0)
  true
}

// Time passes in whole steps and seasons, so the frame rate makes no difference to what grows.
pub fn Round.advance(edit self, seconds: F64) {
  claim @shots == old @shots

  @spare_seconds += seconds
  while @is_busy() and @spare_seconds >= @tick_seconds() {
    @spare_seconds -= @tick_seconds()
    @tick()
  }

  if not @is_busy() { @spare_seconds = 0.0 }
}

// Skips to the end of the flight and the centuries.
pub fn Round.finish(edit self) {
  claim terminates
  claim @phase is :aiming and @shots == old @shots

  while @is_busy() {
    decreases @ticks_left()

    @tick()
  }

  @spare_seconds = 0.0
}

spec fn Round.ticks_left(self) -> Int {
  match @phase {
    :aiming => 0
    :flying(flight, step) => max(flight.path.size - step, 1) + seasons_per_seed
    :growing(season) => seasons_per_seed - season
  }
}

fn Round.tick_seconds(self) -> F64 {
  1.0 / if @phase is :flying(_, _) { steps_per_second } else { seasons_per_second }
}

fn Round.tick(edit self) {
  // Neither panic below can happen. What's let off is a count that overflows, or a beam that's
  // 650 m from the corner of the cave.
  claim never panics except [
    grove.Grove.plant,
    prelude.Slice.sum,
    point.Point.times,
    point.Point.plus,
    point.Point.minus,
  ]
  claim @shots == old @shots

  claim @ticks_left() == max((old self).ticks_left() - 1, 0)

  // A seed keeps to its flight, and its beam is planted where that ends.
  claim if old @phase is :flying(flight, _) and @phase is :flying(later, _) {
    later.landing == flight.landing
  }

  claim if old @phase is :flying(flight, _) and @phase is :growing(_) {
    flight.landing is some(stance) and @grove.beams == old @grove.beams + [Beam(stance)]
  }

  match edit @phase {
    :aiming => return
    :flying(flight, step) if step + 1 < flight.path.size => step += 1
    :flying(flight, _) => {
      stance = flight.landing else panic("only a seed that will land is flicked")
      if not @grove.plant(stance) { panic("nothing grows while a seed is in flight") }
      @phase = :growing(0)
    }
    :growing(season) => {
      season += 1
      @years += years_per_season
      pass_season(edit @grove, season)
      if season == seasons_per_seed { @phase = :aiming }
    }
  }
}

// The beams take turns at the mineral, oldest first.
fn pass_season(edit grove: Grove, season: Int) {
  claim grove.beams.size == old grove.beams.size and grove.is_later_than(old grove)

  for index in 0..grove.beams.size {
    _ = grove.grow(index, :lengthen)
    if season % seasons_per_layer == 0 {
      _ = grove.grow(index, :thicken_left)
      _ = grove.grow(index, :thicken_right)
    }
  }
}

pub fn Round.fate(self, index: Int) -> Fate {
  require 0 <= index < @grove.beams.size

  spec beam = @grove.beams[index]
  claim result == match @grove.blocker(index, :lengthen) {
    some(obstacle) => Fate.met(obstacle)
    none if @grove.has_starved(beam) => Fate.starved
    none if @grove.has_starved_tip(beam) => Fate.starved_at_tip
    none => Fate.still_growing
  }

  if @grove.blocker(index, :lengthen) is some(obstacle) { return :met(obstacle) }
  if not @grove.is_starved(index, :lengthen) { return :still_growing }
  may_thicken = [Step.thicken_left, Step.thicken_right].any(step => {
    @grove.beams[index].is_ready_for(step) and not @grove.is_starved(index, step)
  })

  if may_thicken { :starved_at_tip } else { :starved }
}

// A beam that's said to have starved never grows again in any direction, whatever is shot later.
pub proof fn starved_beams_stop(round: Round, index: Int, later: Grove) {
  require 0 <= index < round.grove.beams.size and round.fate(index) == :starved
  require later.is_later_than(round.grove)
  claim later.beams[index].build == round.grove.beams[index].build
}
