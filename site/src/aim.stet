// How a seed is flicked. An aim is two whole numbers, so a shot can be saved and played again.
import json { Json }
import ./plan { Plan }
import ./vector { Vector }

const notches_per_turn = 720
const least_power = 10
const most_power = 100

// Half degrees, counterclockwise from the right.
pub type Notch = Int where 0 <= it < notches_per_turn
pub type Power = Int where least_power <= it <= most_power

pub data Aim { notch: Notch, power: Power }
pub Aim is Json

pub fn Aim.degrees(self) -> F64 { F64(@notch) / 2.0 }
pub fn Aim.direction(self) -> Vector { Vector.toward(-@degrees().to_radians()) }

// The angle wraps around, and the power stops at its limits.
pub fn Aim.nudged(self, notches: Int = 0, power: Int = 0) -> Aim {
  Aim {
    notch: (@notch + notches).floor_mod(notches_per_turn),
    power: (@power + power).clamp(least_power, most_power),
  }
}

// The same power, at 180° less the angle.
pub fn Aim.mirrored(self) -> Aim {
  claim result.power == @power and (result.notch + @notch) % 720 == 360

  Aim { ..self, notch: (notches_per_turn / 2 - @notch).floor_mod(notches_per_turn) }
}

// The shot to play in this plan, for an aim that's on the screen.
pub fn Aim.shown_to_played(self, plan: Plan) -> Aim {
  if plan.is_mirrored { @mirrored() } else { self }
}

// The aim to show in this plan, for a shot that's played there.
pub fn Aim.played_to_shown(self, plan: Plan) -> Aim {
  if plan.is_mirrored { @mirrored() } else { self }
}

pub fn Aim.at_degrees(self, degrees: F64) -> Aim {
  notch = (degrees * 2.0).round().to_int() else panic("an angle is finite")
  Aim { ..self, notch: notch.floor_mod(notches_per_turn) }
}

// A sling fires away from its pull, and a pull of length one is full power. One that's too short to
// reach the least power isn't an aim, so letting go there calls the shot off.
pub fn Aim.of_pull(pull: Vector) -> Aim? {
  power = try Power.of((pull.length() * 100.0).round().to_int_clamped(0, most_power))
  Aim { notch: 0, power }.at_degrees(Vector { x: -pull.x, y: pull.y }.angle().to_degrees())
}
