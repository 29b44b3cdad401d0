import ./aim { Aim }
import ./beam { Stance }
import ./caves { levels }
import ./flaw { flaw_in }
import ./plan { Plan }
import ./samples { played, room, seed, sown, stretched }
import ./vector { Vector }

const dark: Chain? = none

fn chain(links: Chain) -> Chain? { links }

test "an empty cave is dark" {
  light = shine(sown(room(), []))
  expect light.alcoves == [dark] and light.lit_count() == 0 and not light.is_complete()
}

test "one beam from the lamp lights the alcove that it grows into" {
  var grove = sown(room(), [seed(736, 450, 0)])
  while grove.beams[0].length_cm() < 516 { expect grove.grow(0, :lengthen) }

  // The tip is now 48 cm from the alcove's middle, and one more segment brings it within 46.
  expect shine(grove) == Light { beams: [chain([0])], alcoves: [dark] }
  expect grove.grow(0, :lengthen)
  expect shine(grove).alcoves == [chain([0])] and shine(grove).is_complete()
}

test "the glow passes along a chain, whatever order its beams grew in" {
  floor = seed(102, 700, 0)
  from_alcove = seed(1310, 450, 135)
  from_lamp = seed(700, 481, 90)
  light = shine(stretched(sown(room(), [floor, from_alcove, from_lamp])))
  expect light.beams == [chain([2, 0]), chain([2, 0, 1]), chain([2])]
  expect light.alcoves == [chain([2, 0, 1])]
}

test "beams that join an alcove but not the lamp stay dark" {
  light = shine(stretched(sown(room(), [seed(102, 700, 0), seed(1310, 450, 135)])))
  expect light == Light { beams: [dark, dark], alcoves: [dark] }
}

test "rock doesn't carry the glow" {
  light = shine(stretched(sown(room(), [seed(700, 481, 90), seed(1310, 450, 135)])))
  expect light == Light { beams: [chain([0]), dark], alcoves: [dark] }
}

test "a beam that comes near enough lights an alcove from behind a thin boulder" {
  plan = Plan { ..levels[0].plan, boulders: [[(1235, 425), (1245, 425), (1245, 515), (1235, 515)]] }
  grove = played(plan, [Aim { notch: 24, power: 52 }]).grove
  expect flaw_in(plan) is none and grove.beams[0].length_cm() == 315
  expect grove.beams[0].shape.corners.all(corner => Vector.at(corner).x < 1235.0)
  expect shine(grove).is_complete()
}

test "an alcove doesn't pass the glow to another beam that's in it" {
  light = shine(stretched(sown(room(), [seed(736, 450, 0), seed(1290, 480, 135)])))
  expect light == Light { beams: [chain([0]), dark], alcoves: [chain([0])] }
}

test "a beam that passes the lamp at just 4 cm stays lit as it lengthens" {
  // Its footing rounds to less than a layer. Left like that, its side would draw back from the
  // lamp.
  root = Vector { x: 738.65234375, y: 440.0 }
  stance = Stance(root, Vector.toward(88.0.to_radians()), Vector.toward((-45.0).to_radians()))
  var grove = sown(room(), [stance]), was_lit = false
  while grove.grow(0, :lengthen) {
    is_lit_now = shine(grove).beams[0] is not none
    expect is_lit_now or not was_lit
    was_lit = is_lit_now
  }

  expect was_lit
}
