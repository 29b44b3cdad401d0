# Seeds for a Crystal Cave

This is a puzzle game for a web browser. You flick seed crystals into a flooded cave. Each one
rebounds until it's slow enough to stick, and then six centuries pass while it grows into a gypsum
beam, back along the line that it came in on. Touching beams carry a lamp's glow. The goal is to
light every alcove with as few seeds as you can. There are eight built-in caves, and you can carve
more and send them to friends.

## Run it

The game is written in Stet, so you need the `stet` command, and Node 22.15 or later. Run this in
the project's folder, and then open http://127.0.0.1:8080 in a browser.

    stet run --watch

Stet's pages are experimental, and the game has only been tried in Chromium.

## Win First Light

The game opens in First Light. Your sling is on the left, the lamp is near the middle, and the dark
alcove is on the right. A beam grows back the way that its seed came, so you want a seed that flies
past the lamp and sticks in the alcove.

1. Set the Angle slider to 10.0° and the Power slider to 56. Pressing Hint sets both for you.
2. Press Flick. The seed sticks in the alcove, and its beam grows back until it meets the lamp.
3. Wait a few seconds, or click the cave to skip ahead.

The page then says "Every alcove is lit, after 1 seed and 600 years." You're "On par", with three
stars, and Next cave takes you on.

- **You can also shoot** by dragging back anywhere on the cave and letting go. The arrow keys aim
  too, and Space flicks or skips ahead.
- **Every beam is a wall,** and can shut you off from an alcove. Undo and Start over cost nothing.
- **Hint** aims the next seed of one solution. Par is that solution's length, and may be beatable.
- **Caves** lists every cave. There, Carve a copy makes one of your own, and Mirror a copy adds the
  open cave with left and right changed over.
- **The browser keeps** your beams, best scores and caves.

## What's proved, and what's only tested

The main rules of growth, light and scoring are proved, which means that Stet has shown them to hold
for every cave and every shot. The seed's flight, the controls and all that you see are only tested,
which means that they've been tried on examples. Each paragraph below takes one rule, and says how
much of it is proved. [Where the proofs stop](#where-the-proofs-stop) gives the gaps that they
share.

**Beams never grow through rock or each other.** It's proved that no beam ever shares a point with
another beam, a rock face, the lamp or the sling's ring, that the rock faces leave no gaps, and that
every beam is in the water, as measured at each 1/256 cm. It's only tested that a beam can grow
right up to what it meets.

**Growth uses up whole units of nearby mineral.** A beam holds a unit for each 3 cm of length by 1
cm of width. It's proved that a step of growth takes just the units that it adds, and only from
within 80 cm: of the tip for length, and of the line from root to tip for thickness. No unit is made
or lost, apart from the four that each seed brings. It's also proved that a beam is convex, and as
long and as thick as it has paid for. Its ends are slanted, so it covers from 3/4 to 9/8 of the area
that it paid for. It's only tested that the richest water in reach gives first.

**A starved beam stops growing.** It's proved that a step changes nothing if there's less mineral in
reach than it costs, and that it's taken if there's enough, nothing is found in the way and the beam
stays in proportion. A beam whose tip has starved never gets any longer, and one that has starved
altogether never grows again. The reason that's given for a beam's stopping is proved to be what was
found in its way, or else that it or its tip has starved. When each step is tried is only tested.

**An alcove lights exactly when a chain of touching beams joins it to the lamp.** It's proved that
every lit alcove has such a chain, that no dark one has, and that working this out always ends. The
measuring is proved too: a beam touches another or the lamp exactly when they come within 4 cm, and
an alcove exactly when it comes within 46 cm of the middle. Only the distance counts, even with rock
between. What's lit is proved to stay lit, however the beams grow, until a seed is taken back.

**Each shot plants one beam, and is given 600 years.** That's proved, and so is the limit of 12
shots. While time passes, no beam goes, moves or shrinks. A cave is won exactly when the centuries
have ended and every alcove is lit. Skipping ahead always ends, and a step of time can't panic,
unless a count overflows or a beam gets 650 m from the cave's corner. It's only tested that the beam
starts where the seed's path ends, and points back along it.

**A win never worsens a best score.** It's proved that recording a win keeps the better score and
leaves other caves' alone, that every best score is from 1 to 12, and that a score earns the right
stars. It's only tested that the page has recorded the score whenever it shows every alcove lit,
that two tabs keep each other's beams and scores, and that a damaged save keeps what's sound in it.

**A carved cave is sound.** It's proved that the workshop's cave, and every cave that's made,
received or taken from a save, keeps the rules under "Sound caves" below, and that a refused edit
changes nothing. There, a thing is "inside" an outline if it touches none of its faces and has a
corner within it. It's only tested that an alcove's middle right on a face is refused, that no sound
cave is, that each refusal has the right sentence, that each edit does what it says, and that the
eight are sound.

**A par can be met.** This is checked, by playing a carved cave's par shots through whenever they're
set, received or taken from a save. It's proved that no carved cave has par shots which failed or
skipped that check, but only tested that the check passes just the shots that win. It's proved that
Hint gives those shots in turn from empty, that a win replaces them only if it's the maker's first
or a shorter one, that a new name keeps them and a new layout doesn't, and that no edit or win
changes a received cave. It's only tested that caves never get each other's beams or scores.

**A mirror image has its original's par,** because it's played as the original and only shown in a
mirror. It's proved that every cave that passes the check of soundness has a mirror image that does
too, with each piece at 1,440 less x and the same height, radius and richness, and that mirroring
twice gives back exactly the first layout. It's proved that the mirror image is your own cave, that
it takes the original's par shots if they pass the check above, and that a mirrored aim has the same
power and 180° less the angle. It's only tested that the page turns the picture and the sling
round, that the name is right, and that the original is left alone.

**A late save keeps both tabs' work.** When changes that couldn't be saved are put together with
another tab's, it's proved that a cave which only one of them changed is as that one left it, and
that no cave goes unless one deleted it and the other didn't edit it. It's proved that each new
score is kept or bettered, and that new beams are kept unless both tabs played in that cave. It's
only tested what becomes of a cave that both changed, that the page knows which changes are unsaved,
and that it tries again, and asks before it's left, when it should.

### Where the proofs stop

- It's only tested that a cave's rock, lamp, sling, alcoves and mineral are built as its layout
  says. The proofs start from what was built.
- It's only tested that the page passes the player's moves to the rules and shows their answers, and
  that a save or a link gives back what went into it.
- A proof says nothing of a call that never ends, or that panics, which is to stop with an error.
  The exceptions are those that are mentioned above.
- Each seed's direction and footing are rounded to a grain, which is 1/256 cm. That the rounding is
  close enough is checked as it lands, and tested at 3,600 angles. Every proof about beams relies
  on that.

### What the tests try

Everything else is only tested. That includes the flight, the pace of time, Undo and Start over, the
controls, the words, the layout and the drawing, which tests read back by the pixel.

- Random games, in the eight and in randomly edited caves, are compared with a plain model of the
  rules that has its own geometry. So is the check of soundness.
- The solution of each of the eight is played, and has to grow beams of the sizes that it always
  has. In each, a game that's cleared and brought back is compared with one that was left to finish.
- The layout is measured in 88 window sizes, and the workshop's in 45. Each screen is also measured
  in 72 pairs of a window and a font size, as on a desktop and on a phone, with one set of
  typefaces.
- The cave is compared before and after a real restart of Chromium's graphics.
- The tests check which sound is due, but nobody has listened to the sounds.

## The other rules

The [known limits](#known-limits) are exceptions to these.

### Growth and light

- First Light and Thin Water have one alcove each, since each teaches one thing.
- Beams also stop at the lamp, and at the ring that keeps the sling from being buried.
- A beam that's grazed on its side may stop with its tip free.
- Nearby mineral is within 80 cm in a straight line, whatever lies between.
- Every beam grows in every seed's six centuries, and the oldest has first turn at the mineral.
- Mineral doesn't drift or come back. A beam has starved when it can't pay for any step that's left
  to it. One whose tip has run out may go on thickening while its sides are fed, and the page says
  which it is.
- A beam stays in proportion. Each side has at most 18 layers of 1 cm, and only adds one if the beam
  has 15 cm of length for each.
- Rock and alcoves are never links in a chain of light. But rock doesn't block the glow either, so a
  lit beam that comes near enough lights an alcove from behind a thin boulder.
- A shot that would wedge where there's no room to grow shows a red cross, and isn't taken.

### Scores

- A score is kept as soon as the tally shows every alcove lit, whatever the player does next, and
  the seed that's growing counts in it. The victory bar and its sound wait for the centuries to end.
  A seed that's taken back before the last alcove lights earns nothing.
- Par earns three stars, and up to two more seeds earn two. Hints don't cost any.

### Undo and Start over

- Start over clears the cave at once, and does nothing in an empty one. One Undo then brings back
  every cleared seed, fully grown and without a sound, even one that was flying or growing. They're
  saved, and scored if they win. Further Undos take back one seed each.
- That chance is for the tab that cleared the cave. It lasts until a seed is next flicked there, in
  any tab, or this tab opens a cave or reloads. Aiming, Hint and a refused shot don't end it.

### The list of caves

- Made and received caves follow the eight, oldest first, and can be deleted after a question. Their
  stars aren't counted in the 24, and their victory bar offers Share in place of Next cave.
- Caves checks every listed par when it's first opened, and after a cave changes. That takes up to
  about 0.15 s for each cave, if it's near every limit and has a par of 12.

### The workshop

- The workshop opens on a copy of the open cave, or by Edit on a cave that you made.
- Drag a piece, or choose it from the list and type its place in whole centimeters from the top
  left. A boulder's place is the middle of the box around it.
- Typed numbers take effect at Enter or their button, or else with whatever is done next, even Save.
  Going back to a name that you were just typing is the exception, and leaves them waiting.
- The chosen piece's numbers are one edit, and the water's richness is another. Whichever is refused
  goes back, and the other takes effect. Save then waits, as does a drag or a button that edits.
- A drag is one edit too, and so is a run of typing in the name. Undo takes back one edit, and so
  does Z. The known limits say when the order is wrong, and when Z does nothing.
- A drag that ends in an unsound place is refused whole. Escape calls one off.
- A new corner halves the side after the chosen one. A new boulder goes in the open water nearest
  the middle, and is refused if none is found.
- Nothing is kept until Save, which opens the cave. Cancel asks first if there are edits, and so
  does the browser before the page is reloaded, closed or left.
- A name has 1 to 30 characters, counted as code points, once the spaces around it are dropped.
  Names may repeat.

### Sound caves

A cave is always sound. An edit that would break one of these rules is refused, with a sentence.

- The wall has 3 to 40 corners, of which 1 to 6 are alcoves. There are at most 6 boulders, of 3 to 8
  corners, and 6 patches. Richness is 0 to 250, and a radius 40 to 400.
- Every outline, niches included, and every patch's middle lies within 1,440 by 900. No outline
  crosses or touches itself.
- Boulders, the lamp and the sling's ring are inside the wall, and none touches or overlaps it or
  another. Here, to touch is to share a point, so a centimeter's gap is enough.
- Every alcove's middle is in water, and not right on a rock face.

### The par of a carved cave

- A newly carved cave is a draft, which can be played but has no par, stars, Hint or Share.
- The maker's first win sets the par and the hints, when its score is kept. Only a win with fewer
  seeds replaces them. Following Hint from empty always lights a cave in par.
- Saving a changed layout makes it a draft again, with no beams or best score, and the workshop
  warns of that. A new name alone keeps everything.

### Mirror images

- Mirror a copy adds the open cave's mirror image to the end of the list, and opens it empty and
  with no best score. It's a cave that you made, whoever made the original, and nothing that's done
  to it changes the original. Each press adds another.
- What was at x is at 1,440 less x, and mirroring twice gives back exactly the first layout. The
  wall's corners are still numbered clockwise, so their order is reversed.
- Its name is "Mirror of " and the original's, cut to 30 characters in all, less any spaces at the
  end.
- It has the original's par, and each hint's angle is 180° less the original's. A seed that's still
  in flight there lands first, and may set that par. A draft's mirror image is a draft.
- Growth is mirrored too. A beam's two sides aren't alike, so the hints of Thin Water and Lean Years
  wouldn't win otherwise. That's part of the layout, and goes with it through edits, copies and
  links. So a cave that's turned round by hand in the workshop may play a little differently.

### Sharing

- Share, in Caves or the victory bar, shows a link and copies it. The link holds the name, layout
  and par shots after its `#`, so no server sees them. It leaves the address once it's been opened.
- Opening it adds the cave and opens it. If a listed cave has that name, layout and par shots, that
  one opens as it was left, even if it's one of the eight.
- A received cave can be copied and shared, but not edited, and its par never changes.
- A link that's damaged or unsound, or whose shots don't light every alcove with the last and no
  sooner, is refused with a sentence, and changes nothing.

### When the storage is full

- A notice says so, unless one has already been dismissed. The tab holds on to all that it couldn't
  save, and tries again at each flick, Undo, Start over or opening of a cave.
- The browser asks before the page goes while a cave, an edit, a deletion or a par is unsaved. It
  doesn't ask for beams or scores alone. A phone may close a tab without asking.

### Two tabs

- Tabs that are open at the same cave play one game. Each shows the other's seeds at once, fully
  grown, and scores a win that it sees, even if the other then takes that seed back in flight.
- A tab follows what other tabs save, even while it has changes that it couldn't save. If its open
  cave is deleted elsewhere, it opens First Light.
- A change may be saved late, because it waited in the workshop or for room in the storage. It then
  replaces only the name, layout or beams that it changed. Of two scores or two pars, the better is
  kept.
- A late name or layout brings back a cave that another tab has deleted, but a par alone doesn't.
  If that cave is open in the workshop, a warning says that it's gone, and Save makes a new draft.
- A late deletion is dropped if another tab has since changed that cave.
- Other tabs can't see an unsaved cave, so a link that's opened again in one of them adds it twice.

### Damaged saves

The progress, which is the shots and scores, is saved apart from the list of your caves.

- If either isn't JSON at all, as when it's cut short, it's set aside and starts afresh. Otherwise
  only the damaged part is lost.
- The progress loses only its bad scores, and in each cave the shots from the first bad one on.
- The list loses a cave only if its layout is unreadable or unsound. A cave whose par shots no
  longer win loses its par, and one whose name is damaged becomes "Unnamed cave".

### The window

- In any window of at least 320 by 256, with the browser's font at any size from 16 to 24 px, the
  cave is at least 280 px wide and keeps its proportions, in play and in the workshop. Every control
  can be reached, and no text is cut off or covers other text, unless the "couldn't be saved" notice
  is showing.
- The page may scroll up and down for that, but never sideways, and the keys that play don't scroll
  it. Words grow with the font.
- If the browser restarts its graphics, the cave is drawn again as soon as it can be.

## Known limits

- The workshop's Undo goes out of order if a number is typed between two changes of name.
- Z doesn't undo in the workshop after a click on text, in the Piece list, or as a capital.
- Opening the workshop with a finger on the cave stops drags from aiming, until Escape is pressed.
- Two tabs that save at the same moment may lose one change, since the browser has no lock on its
  storage. So links that are opened at the same moment may lose caves.
- A saved list of caves that's cut short is dropped whole, without a word.
- The "couldn't be saved" notice covers the sliders, and doesn't come back after Dismiss.
- Caves takes about 3 s to open with 100 caves of par 6.
- The site must be served from the top of its host.

## The code

These commands run the tests, prove the claims, and write the finished site to site/dist. The page
tests and the scripts need Chromium.

    stet test --scripts
    stet prove
    stet release

The program is in site/src. The tool in tools/solve.stet finds solutions for the eight caves. The
scripts in test/ do to the browser what a page test can't.

Take care with any change to the flight or the growth, since a save or a link holds shots and not
beams. Such a change alters what people's saved shots grow, and may cost carved caves their pars and
spoil the links that have been sent. The eight caves may then need new solutions too.

| Part | Files |
|-|-|
| Exact geometry | point, shape, and spot, which only claims use |
| The rules | mineral, beam, grove, light, aim, flight, round, and lemmas in proofs/ |
| The caves | plan, cave, caves, listing |
| Carved caves | flaw, carving, link, and for editing them piece, sketch, entries |
| What's saved | progress, flicks, shelf |
| Storage | saves, and for saving late keeper and merge |
| The game | play, with cues, sound, glow and words |
| The list and the workshop | collection, workshop |
| The views | app, stage, panel, picker, help, keys, toolbox, bench, sharing, titled_dialog |
| The drawing | paint/ |

### As shown, and as played

In a mirror image, each place and aim is either *as shown* or *as played*, which is the other way
round. A plan, the workshop, the list's maps and the sling's controls are as shown. A round, the
check of a cave's shape, and all par shots and saved shots are as played. `Plan.mirrored` makes a
mirror image, and only these places treat one differently:

- `Plan.as_played` and `Cave.as_played` turn a layout round for the rules. `Cave.as_shown` doesn't.
- `Aim.shown_to_played` and `Aim.played_to_shown` turn an aim round.
- A `Scene` is given a round as played, and draws it as shown.
- `Piece.place` rounds a boulder's middle the other way, so that it mirrors the original's.
- A link marks a mirror image with `m.` at its start.

### The tests

The tests of x.stet are beside it, in x.tests. These other files try the whole page, by subject.

| File | What it tries |
|-|-|
| scores.tests | When a win is scored, and the victory bar |
| start_over.tests | Start over, and the Undo that follows it |
| saving.tests | Reloads, and damaged saves |
| tabs.tests | Two tabs that play one game |
| full_storage.tests | Saving late, in one tab or two |
| leaving.tests | When the browser asks before the page goes |
| mirror.tests | Mirror images |
| window.tests | Small windows |

Four files hold no tests, but only what the tests share. player.tests has a player's moves, the
usual aims and the storage keys. samples.tests has caves and played rounds. model.tests is the plain
model of the rules, and referee.tests holds a whole game against it.

### Stet's own parts

The page uses Stet's look, icons, dialog, tooltips, shortcuts and extra/undo. It leaves
extra/gestures, which is for panning and zooming and would treat a second finger as a pinch, and
toasts, since the line under the cave already says what has happened and never covers it. The
workshop picks its pieces with a plain select, which needs nothing from menus or combobox. It leaves
extra/zoomable, whose drag would pan where this one moves a piece, and extra/panes, since its tools
have one width and go under the cave in a narrow window.
