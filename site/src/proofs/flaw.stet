// Why a cave can always be mirrored.
part of flaw

// Its shape is checked as it's played, which is the same, so only its numbers could be at fault.
pub proof fn mirror_image_is_sound(plan: Plan) {
  require flaw_in(plan) is none and plan.mirrored() returns _
  claim flaw_in(plan.mirrored()) is none

  mirror_image_is_played_alike(plan)
  spec image = plan.mirrored()
  have_as_many_alcoves(image.wall, plan.wall)
  prove flaw_in_numbers(plan) is none
  prove every turn in plan.wall { is_in_bounds(turn.place()) }
  prove every i, turn in image.wall {
    is_in_bounds(plan.wall[plan.wall.size - 1 - i].place()) and is_in_bounds(turn.place())
  }

  prove every corners in image.boulders {
    3 <= corners.size <= 8 and every corner in corners { is_in_bounds(corner) }
  }

  prove every patch in image.patches {
    is_in_bounds((patch.x, patch.y)) and patch.richness <= 250 and 40 <= patch.radius <= 400
  }

  prove flaw_in_numbers(plan.mirrored()) is none
}

proof fn have_as_many_alcoves(one: [Turn], reversed: [Turn]) {
  require one.size == reversed.size
  require every i, turn in one {
    (turn is :alcove(_, _)) == (reversed[one.size - 1 - i] is :alcove(_, _))
  }

  claim one.count(turn => turn is :alcove(_, _)) == reversed.count(turn => turn is :alcove(_, _))

  if one.size > 0 { have_as_many_alcoves(one[1..], reversed[..one.size - 1]) }
}
