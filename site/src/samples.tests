// Caves, shots and rounds for the tests. Most are simple enough to work out answers for by hand.
import random
import ./aim { Aim }
import ./beam { Stance }
import ./carving { Carving, Name }
import ./caves { levels }
import ./grove { Grove }
import ./piece { pieces }
import ./plan { Plan }
import ./round { Round }
import ./sketch { Sketch }
import ./vector { Vector }

// A room from (100, 100) to (1300, 800), with an alcove in the middle of its right wall and a
// square boulder near its top.
pub fn room(richness: Size = 400) -> Plan {
  Plan {
    wall: [
      :corner(100, 100),
      :corner(1300, 100),
      :alcove(1300, 450),
      :corner(1300, 800),
      :corner(100, 800),
    ],
    boulders: [[(600, 160), (680, 160), (680, 240), (600, 240)]],
    lamp: (700, 450),
    sling: (300, 300),
    richness,
  }
}

// A seed at (x, y) that points at an angle in degrees, clockwise from the right.
pub fn seed(x: Int, y: Int, degrees: Int) -> Stance {
  heading = Vector.toward(F64(degrees).to_radians())
  Stance(Vector { x: F64(x), y: F64(y) }, heading, heading.turned())
}

pub fn sown(plan: Plan, seeds: [Stance]) -> Grove {
  var grove = Round(plan).grove
  for stance in seeds { expect grove.plant(stance) }
  grove
}

// Lengthens each beam in turn, as far as it will go.
pub fn stretched(take grove: Grove) -> Grove {
  for index in 0..grove.beams.size {
    while grove.grow(index, :lengthen) {}
  }

  grove
}

// Plays each shot to the end of its centuries. None of them may be refused.
pub fn play_out(edit round: Round, shots: [Aim]) {
  for shot in shots {
    expect round.flick(shot)
    round.finish()
  }
}

pub fn played(plan: Plan, shots: [Aim]) -> Round {
  var round = Round(plan)
  play_out(edit round, shots)
  round
}

// A cave after some hundreds of random edits, which leave it full of spikes and narrow cracks.
pub fn hacked_about(seed: Int) -> Plan {
  var dice = random.new(u64(seed)), sketch = Sketch("Copy", levels[seed % levels.size].plan)
  for _ in 0..300 {
    sketch.chosen = pieces(sketch.plan)[dice.below(pieces(sketch.plan).size)]
    (x, y) = sketch.chosen.place(sketch.plan)
    sketch.apply(match dice.below(20) {
      0 => :add_boulder
      1 => :add_patch
      2 => :remove
      3 => :toggle_alcove
      4 => :set_richness(dice.below(251))
      5..=7 => :add_corner
      else => :move((x + dice.below(601) - 300, y + dice.below(601) - 300))
    }) catch _ {}
  }

  sketch.plan
}

// First Light with its lamp raised. The second of these shots wins it, with or without the first.
pub const high_lamp = Plan { ..levels[0].plan, lamp: (900, 300) }
pub const two_shots: List<Aim> = [Aim { notch: 540, power: 20 }, Aim { notch: 26, power: 54 }]

// A cave that its maker has won with these shots, or a draft if there are none.
pub fn carved(name: Name, plan: Plan, shots: [Aim]) -> Carving {
  var carving = Carving.draft(name, plan) else panic("the plan is unsound")
  carving.record_win(shots)
  carving
}

// High Lamp and its two shots, as the first release that had links wrote them.
pub const link_a: Text =
  "g98w3V_ZcElIaWdoIExhbXCiAutACdYZHAIUGBoYNoboMRV_y4QziqSoUuZgYhlKARkwAmIZhAMZ"
    + "LAFvwhoFGG4ZpAHCGgUYvhj6whoFGXIBGJbCGgUZMAIYgsIaBRmAAhjIwhoFGdACGHjCGgUZwAMYjMIaBRlqBBj6wiZLGfYE"
    + "GdYBwhoFGXQEGZQCwhoFGcADGfgCwhoFGfgCGdoCwhoFGTACGSADwhoFGUABGfgCwhoFGJYZbAJgGKo.7c2190a4"
