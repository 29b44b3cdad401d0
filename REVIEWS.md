# Reviews

## 2027-01-09, of 884681d

Three small bugs, all in the workshop's controls. None was found in growth, light, scores, links or
mirror images.

**Tried,** in Chromium, on the built site and by page tests that aren't committed: mirror images
beside their originals, and mirrored again; odd names; links that are repeated, damaged or opened
over a dialog; damaged saves and full storage; double clicks at three window sizes; two tabs that
race over a winning seed; a tab that's still on the last release, which is stopped from saving; and
a list of 100 caves. Outside the browser, 29,569 shots were played in 2,500 random, jagged caves.
None panicked, no seed left the water or landed away from its path's end, and each of the 78 wins
came through mirroring and a link. Other browsers and the sound weren't tried.

### Bugs, worst first

Each starts with nothing saved, and Caves, Carve a copy in First Light. The lamp is at 900, 400.

**1. A mistake in one number throws away a good one that's typed elsewhere.**
- Input: type 300 in Y and 85.5 in Water's richness, and press Save. It's refused with "Places,
  radii and richness must be whole numbers." Type 85 for the richness, and Save again.
- Right answer: the cave is saved with its lamp at 900, 300. README.md says that typed numbers take
  effect at Save, and "If one is refused, its field goes back". The lamp's place is a separate edit,
  and is kept if the richness is refused for being 300.
- What it did: the first Save also put Y back to 400, and nothing said so. The cave was saved with
  its lamp at 900, 400. A blank richness loses Y too.

**2. Undo takes back the wrong edit, when a number is typed between two changes of name.**
- Input: type "One" in Name, 300 in Y, and "Two" in Name. Press Undo twice.
- Right answer: the first Undo puts the name back to "One", and the second puts Y back to 400.
  README.md says that typed numbers take effect "with whatever is done next", and that they and a
  run of typing in the name "are each one edit".
- What it did: typing "Two" didn't move the lamp. The first Undo put Y back to 400 and left "Two".
  The second went straight to "First Light", and Undo was then disabled.

**3. Z often doesn't undo in the workshop.**
- Input: type 300 in Y, and press Place. Click the line of text under the cave, or any empty space
  around it, and press Z.
- Right answer: the lamp goes back to 900, 400, as it does without that click. README.md says that
  "Undo or Z" takes an edit back.
- What it did: nothing, though Undo was enabled. Z also does nothing while the Piece list has the
  focus, or when it's a capital, as with Caps Lock. A capital H does work in play.

### For the owner to decide

These are as README.md describes them, or it doesn't say, but they could hurt a player.

- **Workshop edits go without a question on a reload,** though Cancel asks. Add a boulder and
  reload: it's gone.
- **A cave that couldn't be saved may stay unsaved once there's room.** With storage full, carve a
  cave and mirror it. Both are listed, under "Your changes couldn't be saved on this device." Free
  the storage and play on. The notice stays, and a reload loses both caves.
- **A list of caves that's cut short is dropped whole, without a word.** With its last three
  characters missing, both of two caves were gone from the list, and the page opened First Light.
  Setting the text aside doesn't give a player any way to get them back.
- **An alcove can be lit through rock,** since only the distance counts. In a copy of First Light,
  put a boulder across the alcove's mouth, from 1235, 425 to 1245, 515, and play 12°, 52. The beam
  stays on the lamp's side of it, and wins. README.md also says that rock doesn't pass the glow on.
- **Caves freezes the page while it checks every par,** and does so again after each Mirror a copy.
  That took 0.8 s with 30 caves of par 12, and 2.3 s with 100.

## 2027-01-09, a second look, of f0ddb79

Three more bugs, all where the page meets the browser. None loses data, and none was found in the
rules. The code hasn't changed since the review above, so its bugs stand too.

**Tried,** in Chromium, on the built site: a restart of the graphics process; larger fonts; fingers,
two at once and beside a mouse; blocked storage; plain HTTP; Back, Forward and a frozen tab; links
with a query or escapes, and several opened at once; keys behind Caves after a deletion; names with
half an emoji or a control character; and which tones are started, muted or not. 4,200 random
clicks, drags, keys and extreme numbers caused no error. Outside the browser, all 65,520 aims were
flown in each of the eight, empty. At most 131 in a cave were refused, and every other beam pointed
back along its seed's path. Other browsers and a real phone weren't tried, and nobody listened.

### Bugs, worst first

Each starts in First Light, with nothing saved.

**1. The cave can't be seen once the browser has restarted its graphics.**
- Input: in a 900 by 650 window, with the canvas drawn by the GPU, have the browser lose and restore
  it, as it does when a graphics driver is reset. Here, Chromium was run with
  `--use-angle=swiftshader --enable-unsafe-swiftshader --ignore-gpu-blocklist
  --enable-gpu-rasterization --enable-accelerated-2d-canvas`, and sent the DevTools command
  `Browser.crashGpuProcess`. The canvas got `contextlost` and then `contextrestored`.
- Right answer: the cave is drawn as before, since the page and its game are still running.
- What it did: the rock and the water were gone, and the rest was a third too large, with the alcove
  off the edge. Whatever moved left a trail, and the lamp's glow became a white disc. A mirror image
  was drawn the wrong way round, so an aim of 170° went to the right, and a cleared beam stayed on
  the screen. Start over and choosing that cave again didn't mend it. Opening another cave did.

**2. With a larger font, a narrow window scrolls sideways.**
- Input: set Chromium's font size to Very large (24 px), and make the window 390 by 750.
- Right answer: it fits the width. README.md says that in any window of at least 320 by 256 the
  page may scroll up and down, "but never sideways". It does say that only one set of fonts is
  tested.
- What it did: the page was 420 px wide. Flick, Hint and the ends of the lines under the cave were
  cut off at the right. With Large (20 px), it was 350 px wide in a window of 320 by 256.

**3. Dragging stops working if the workshop is opened while a finger is on the cave.**
- Input: on a touch screen, rest a finger on the cave, and click Caves and Carve a copy with the
  mouse. Lift the finger, press Cancel, and drag back on the cave. The finger was an emulated one.
- Right answer: the drag aims and shoots. README.md says "drag back anywhere on the cave and let
  go".
- What it did: nothing, for that drag or any later one, by mouse or finger, and it gave no reason.
  Pressing Escape brought dragging back.

### For the owner to decide

- **Links that are opened together lose caves, without a word.** This is the limit that README.md
  gives for two tabs, but opening a folder of bookmarks would meet it. Of two links opened in new
  tabs up to 20 ms apart, only one cave was kept, in 12 tries of 12. The other tab showed First
  Light, and its link had left the address. Of four opened at once, one or two were kept. At 50 ms
  apart some were still lost, and at 100 ms none was.
- **With storage blocked, the notice covers the sliders and most of Flick,** at 1200 by 800. After
  Dismiss it didn't come back for the next seed, which wasn't saved either.
- **The site only works at the top of a host.** Served from a folder, as /cave/, the build is a
  blank page. README.md doesn't say so.
