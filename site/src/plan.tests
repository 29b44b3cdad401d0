import ./cave { Cave }
import ./caves { levels }
import ./flaw { flaw_in }
import ./point { Point }
import ./round { Round }
import ./samples { hacked_about, room }

test "left and right change places, and nothing else changes" {
  plan = Plan { ..room(), patches: [Patch { x: 250, y: 460, radius: 150, richness: 7 }] }
  expect plan.mirrored() == Plan {
    wall: [
      :corner(1340, 800),
      :corner(140, 800),
      :alcove(140, 450),
      :corner(140, 100),
      :corner(1340, 100),
    ],
    boulders: [[(840, 160), (760, 160), (760, 240), (840, 240)]],
    lamp: (740, 450),
    sling: (1140, 300),
    richness: 400,
    patches: [Patch { x: 1190, y: 460, radius: 150, richness: 7 }],
    is_mirrored: true,
  }
}

test "each of the eight is played as itself in the mirror, and comes back from a second one" {
  plan = levels[each(0..levels.size)].plan
  expect Round(plan.mirrored()) == Round(plan) and plan.mirrored().mirrored() == plan
}

// The list's map and the workshop's outlines are drawn from the places as they're shown.
test "a mirror image is sound, and its outlines are those that are played, turned round" (
  seed: u16,
) {
  set_time_limit(120s)
  plan = hacked_about(Int(seed)).mirrored()
  expect flaw_in(plan) is none
  played = Round(plan).grove.cave.outlines
    .map(outline => { outline.map(at => Point { x: 1440 * 256 - at.x, y: at.y }) })

  expect Cave.as_shown(plan).outlines == [played[0].reversed()] + played[1..]
}
