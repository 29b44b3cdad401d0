import ./samples { room }

test "a seed flies away from the pull" {
  expect Aim.of_pull(Vector { x: -0.5 }) == Aim { notch: 0, power: 50 }
  expect Aim.of_pull(Vector { y: 0.25 }) == Aim { notch: 180, power: 25 }
  expect Aim.of_pull(Vector { x: 3.0, y: -3.0 }) == Aim { notch: 450, power: 100 }
  expect Aim { notch: 180, power: 25 }.direction().y == -1.0
}

test "a very short pull isn't an aim" { expect Aim.of_pull(Vector { x: each(0.0, 0.09) }) is none }

test "a nudge wraps the angle, and holds the power in its limits" {
  expect Aim { notch: 1, power: 99 }.nudged(notches: -4, power: 5) == Aim { notch: 717, power: 100 }
  expect Aim { notch: 719, power: 12 }.nudged(notches: 1, power: -5) == Aim { notch: 0, power: 10 }
}

test "a mirrored aim has the same power, at 180° less the angle" {
  (notch, mirrored) = each((20, 340), (608, 472), (0, 360), (360, 0), (540, 540), (361, 719))
  expect Aim { notch, power: 56 }.mirrored() == Aim { notch: mirrored, power: 56 }
}

test "an aim is only turned round in a mirror image, and is shown as it was aimed" (shown: Aim) {
  plan = each(room(), room().mirrored())
  shot = shown.shown_to_played(plan)
  expect shot == if plan.is_mirrored { shown.mirrored() } else { shown }
  expect shot.played_to_shown(plan) == shown
}
