# Seeds for a Crystal Cave

A puzzle on a 2D canvas. You flick seed crystals into a flooded cave. Each one rebounds until it's
slow enough to stick, and then six centuries pass while it grows into a gypsum beam, back along the
line that it came in on. Touching beams carry a lamp's glow. Light every alcove with as few seeds as
you can, in each of eight caves.

- **To shoot,** drag back anywhere on the cave and let go. The sliders aim too, and so do the arrow
  keys, with Space to flick. A click or Space skips ahead.
- **Every beam is a wall,** and can shut you off from an alcove. Undo and Start over cost nothing.
- **Hint** aims the next seed of one solution. Par is that solution's length, and may be beatable.
- Your beams and best scores are kept in the browser.

It's written in Stet, whose pages are experimental. It has only been tried in Chromium.

    stet run --watch    # serves it at http://127.0.0.1:8080, and needs Node 22.15 or later
    stet test           # the page tests need Chromium
    stet prove
    stet release        # writes the site to site/dist

## The rules, and what's proved

The proofs cover every call that returns. They don't say that the code never panics.

**Beams never grow through rock or each other.** A beam is an exact shape with whole-number corners,
and each step of growth is checked before it's taken. It's proved that no beam ever shares a point
with another beam, a rock face, the lamp or the sling's ring. It's only tested that the faces trace
the cave's outline, that seeds start on the water's side of them, and that the check lets a beam
come right up to what it meets.

**Growth uses up whole units of nearby mineral.** A beam holds a unit for each 3 cm of length by
1 cm of width. It's proved that a step takes just the units that it adds to the beam, that water out
of reach loses none, and that no unit is made or lost, apart from those that seeds bring. It's only
tested that the reach is 80 cm, from the tip for length and from the whole beam for thickness, and
that a beam's outline is the size that it has paid for.

**A starved beam stops growing.** It's proved that a step changes nothing if there's less mineral in
reach than it costs, and that it's taken if there's enough, nothing is in the way and the beam stays
in proportion. When each step is tried is only tested.

**An alcove lights exactly when a chain of touching beams joins it to the lamp.** It's proved that
every lit alcove has such a chain, and that no dark one has. Measuring what touches is only tested.
Two solids touch within 4 cm, and a beam touches an alcove by entering its ring.

It's also proved that a round never uses more than 12 seeds, and that recording a win never loses or
worsens a best score.

Everything else is only tested: the flight, the passing of time, saving, the controls, the words and
the drawing, which tests read back by the pixel. Random games are compared with a plain model of the
rules that has its own geometry, and each cave's solution is played. Which sound is due is tested,
but nobody has listened to them.

## Where the brief was silent

- Beams also stop at the lamp, and at the ring that keeps the sling from being buried.
- Every beam grows in every seed's six centuries, and the oldest has first turn at the mineral.
- Mineral doesn't drift or come back. A beam whose tip has starved may still thicken, if there's
  enough along its sides. It's at most 36 cm thick, and a short one stays slender.
- Rock and alcoves don't pass the glow on.
- A shot that would wedge where there's no room to grow shows a red cross, and isn't taken.
- A cave is scored when the centuries end. Par earns three stars, and up to two more seeds earn two.
  Hints don't cost any.
- The first and fourth caves have one alcove each, since they each teach one thing.

## The code

It's all in site/src, apart from tools/solve.stet, which finds the caves' solutions. A change to the
flight or the growth may need new ones, and changes what people's saved shots grow.

| | |
|-|-|
| Exact geometry | point, shape |
| The rules | mineral, beam, grove, light, aim, flight, round, progress, and lemmas in proofs/ |
| The caves | plan, cave, caves |
| The state | play, with cues, sound, glow and words |
| The views | app, stage, panel, picker, help, keys |
| The drawing | paint/ |

The page uses Stet's look, icons, dialog, tooltips, shortcuts and extra/undo. It leaves
extra/gestures, which is for panning and zooming and would treat a second finger as a pinch, and
toasts, since the line under the cave already says what has happened and never covers it.
