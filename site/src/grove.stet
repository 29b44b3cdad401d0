// The beams in a cave, and the mineral that they compete for. Only this file can add or grow one.
import ./beam { Beam, Stance, Step }
import ./cave { Cave, is_all_water }
import ./mineral { Mineral }
import ./point { Point, Segment }
import ./shape { Shape, are_apart }

// What a shape has run into.
pub type Obstacle = rock | lamp | ring | beam

pub type Grove {
  pub readonly cave: Cave,
  pub readonly beams: List<Beam>,
  pub readonly mineral: Mineral,
  // All the mineral that has come in: what the water began with, and the seeds themselves.
  pub readonly supplied: Int,
}
  // Beams never grow through rock, or through each other.
  claim every beam in @beams { is_in_the_open(@cave, beam.shape) }
  claim every beam in @beams { @cave.has_water_at(beam.stance.root) }
  claim every i, one in @beams {
    every j, other in @beams { i == j or are_apart(one.shape, other.shape) }
  }
  // Every unit of mineral is either in the water or in a beam.
  claim @supplied == @mineral.total() + @beams.sum(beam => beam.units())
  claim every method { @is_later_than(old self) }

// All that time can do to a grove. The only new mineral is the four units in each seed. No beam
// goes, moves or shrinks. Starving is for good: a starved tip gets no further, and a starved beam
// doesn't grow at all.
pub spec fn Grove.is_later_than(self, before: Grove) -> Bool {
  identical(@cave, before.cave)
    and @beams.size >= before.beams.size
    and @supplied == before.supplied + 4 * (@beams.size - before.beams.size)
    and every i, was in before.beams {
      @beams[i].has_grown_from(was)
        and (if before.has_starved_tip(was) {
          @has_starved_tip(@beams[i]) and @beams[i].build.segments == was.build.segments
        })
        and (if before.has_starved(was) { @has_starved(was) and @beams[i] == was })
    }
}

// A segment costs a unit for each layer.
pub spec fn Grove.has_starved_tip(self, beam: Beam) -> Bool {
  @mineral.units_near(Segment { from: beam.tip, to: beam.tip }) < beam.build.left + beam.build.right
}

// Its tip has starved, and it's either as thick as it can be or can't pay for a layer, which costs
// a unit for each segment.
pub spec fn Grove.has_starved(self, beam: Beam) -> Bool {
  middle = Segment { from: beam.stance.root, to: beam.tip }
  @has_starved_tip(beam)
    and if beam.is_ready_for(:thicken_left) or beam.is_ready_for(:thicken_right) {
      @mineral.units_near(middle) < beam.build.segments
    }
}

spec fn is_in_the_open(cave: Cave, shape: Shape) -> Bool {
  (every face in cave.rock_faces { are_apart(shape, face) })
    and are_apart(shape, cave.lamp)
    and are_apart(shape, cave.ring)
}

// A beam that's wholly inside the rock would be apart from every face too. There's no such beam.
pub proof fn no_beam_is_in_rock(grove: Grove, beam: Beam, point: Point) {
  require grove.beams.has(beam) and beam.shape.holds(point.spot())
  claim grove.cave.has_water_at(point)

  is_all_water(grove.cave, beam.shape, beam.stance.root, point)
}

pub fn Grove.new(take cave: Cave, take mineral: Mineral) -> Grove {
  claim identical(result.cave, cave) and identical(result.mineral, mineral) and result.beams == []

  Grove { cave, beams: [], supplied: mineral.pockets.sum(pocket => Int(pocket.units)), mineral }
}

// What the shape would run into if the beam at `index` had it.
fn Grove.obstacle(self, shape: Shape, index: Int) -> Obstacle? {
  claim if result is none {
    is_in_the_open(@cave, shape)
      and every i, other in @beams { i == index or are_apart(shape, other.shape) }
  }

  // What it names is what's in the way.
  claim match result {
    some(:beam) => any i, other in @beams { i != index and not shape.is_clear_of(other.shape) }
    some(:rock) => any face in @cave.rock_faces { not shape.is_clear_of(face) }
    some(:lamp) => not shape.is_clear_of(@cave.lamp)
    some(:ring) => not shape.is_clear_of(@cave.ring)
    none => true
  }

  for i, other in @beams {
    if i != index and not shape.is_clear_of(other.shape) { return :beam }
  }

  for face in @cave.rock_faces {
    if not shape.is_clear_of(face) { return :rock }
  }

  if not shape.is_clear_of(@cave.lamp) { return :lamp }
  if not shape.is_clear_of(@cave.ring) { return :ring }
  none
}

pub fn Grove.has_room_for_seed(self, stance: Stance) -> Bool {
  @cave.is_water(stance.root) and @obstacle(Beam(stance).shape, @beams.size) is none
}

// Returns false, and changes nothing, if there's no room for a seed there.
pub fn Grove.plant(edit self, stance: Stance) -> Bool {
  claim result == (old self).has_room_for_seed(stance)
  claim if result { @beams == old @beams + [Beam(stance)] } else { identical(self, old self) }
  claim if result { @cave.is_water(stance.root) }
  claim identical(@mineral, old @mineral) and identical(@cave, old @cave)

  if not @has_room_for_seed(stance) { return false }
  seed = Beam(stance)
  @supplied += seed.build.segments * seed.width_cm()
  @beams.push(seed)
  true
}

// What's in the way of a beam's next step.
pub fn Grove.blocker(self, index: Int, step: Step) -> Obstacle? {
  require 0 <= index < @beams.size and @beams[index].is_ready_for(step)

  @obstacle(@beams[index].after(step).shape, index)
}

// Whether there's too little mineral near a beam to pay for its next step.
pub fn Grove.is_starved(self, index: Int, step: Step) -> Bool {
  @mineral.supply(@beams[index].site(step)) < @beams[index].cost(step)
}

// Has one beam take one step, and returns whether it could.
pub fn Grove.grow(edit self, index: Int, step: Step) -> Bool {
  require 0 <= index < @beams.size
  spec before = old self
  spec beam = before.beams[index]

  // A starved beam stops growing, and one that has room and mineral doesn't.
  claim result
    == (beam.is_ready_for(step)
      and before.blocker(index, step) is none
      and beam.cost(step) <= before.mineral.units_near(beam.site(step)))
  claim if not result { identical(self, before) }

  // Only this beam changes, and it's paid for by the water that's near it.
  claim @beams.size == before.beams.size and identical(@cave, before.cave)
  claim every i, was in before.beams {
    @beams[i] == if result and i == index { was.after(step) } else { was }
  }

  claim if result { @mineral.total() == before.mineral.total() - beam.cost(step) }
  claim @mineral.is_drawn_from(before.mineral, beam.site(step))

  if not @beams[index].is_ready_for(step) or @blocker(index, step) is not none { return false }
  if not @mineral.spend(@beams[index].site(step), @beams[index].cost(step)) { return false }
  @beams[index] = @beams[index].after(step)

  // The water only gets thinner, and a segment only gets dearer.
  prove every was in before.beams {
    (if before.has_starved_tip(was) { @has_starved_tip(was) })
      and (if before.has_starved(was) { @has_starved(was) })
  }

  prove if step == :lengthen { beam.site(step) == Segment { from: beam.tip, to: beam.tip } }
  prove if before.has_starved_tip(beam) { step != :lengthen and @beams[index].tip == beam.tip }
  prove if before.has_starved_tip(beam) { @has_starved_tip(@beams[index]) }
  true
}
