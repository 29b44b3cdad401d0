# Reviews

## 2027-01-09, of 884681d

Three small bugs, all in the workshop's controls. None was found in growth, light, scores, links or
mirror images.

**Tried,** in Chromium, on the built site and by page tests that aren't committed: mirror images
beside their originals, and mirrored again; odd names; links that are repeated, damaged or opened
over a dialog; damaged saves and full storage; double clicks at three window sizes; two tabs that
race over a winning seed; a tab that's still on the last release, which is stopped from saving; and
a list of 100 caves. Outside the browser, 29,569 shots were played in 2,500 random, jagged caves.
None panicked, no seed left the water or landed away from its path's end, and each of the 78 wins
came through mirroring and a link. Other browsers and the sound weren't tried.

### Bugs, worst first

Each starts with nothing saved, and Caves, Carve a copy in First Light. The lamp is at 900, 400.

**1. A mistake in one number throws away a good one that's typed elsewhere.**
- Input: type 300 in Y and 85.5 in Water's richness, and press Save. It's refused with "Places,
  radii and richness must be whole numbers." Type 85 for the richness, and Save again.
- Right answer: the cave is saved with its lamp at 900, 300. README.md says that typed numbers take
  effect at Save, and "If one is refused, its field goes back". The lamp's place is a separate edit,
  and is kept if the richness is refused for being 300.
- What it did: the first Save also put Y back to 400, and nothing said so. The cave was saved with
  its lamp at 900, 400. A blank richness loses Y too.

**2. Undo takes back the wrong edit, when a number is typed between two changes of name.**
- Input: type "One" in Name, 300 in Y, and "Two" in Name. Press Undo twice.
- Right answer: the first Undo puts the name back to "One", and the second puts Y back to 400.
  README.md says that typed numbers take effect "with whatever is done next", and that they and a
  run of typing in the name "are each one edit".
- What it did: typing "Two" didn't move the lamp. The first Undo put Y back to 400 and left "Two".
  The second went straight to "First Light", and Undo was then disabled.

**3. Z often doesn't undo in the workshop.**
- Input: type 300 in Y, and press Place. Click the line of text under the cave, or any empty space
  around it, and press Z.
- Right answer: the lamp goes back to 900, 400, as it does without that click. README.md says that
  "Undo or Z" takes an edit back.
- What it did: nothing, though Undo was enabled. Z also does nothing while the Piece list has the
  focus, or when it's a capital, as with Caps Lock. A capital H does work in play.

### For the owner to decide

These are as README.md describes them, or it doesn't say, but they could hurt a player.

- **Workshop edits go without a question on a reload,** though Cancel asks. Add a boulder and
  reload: it's gone.
- **A cave that couldn't be saved may stay unsaved once there's room.** With storage full, carve a
  cave and mirror it. Both are listed, under "Your changes couldn't be saved on this device." Free
  the storage and play on. The notice stays, and a reload loses both caves.
- **A list of caves that's cut short is dropped whole, without a word.** With its last three
  characters missing, both of two caves were gone from the list, and the page opened First Light.
  Setting the text aside doesn't give a player any way to get them back.
- **An alcove can be lit through rock,** since only the distance counts. In a copy of First Light,
  put a boulder across the alcove's mouth, from 1235, 425 to 1245, 515, and play 12°, 52. The beam
  stays on the lamp's side of it, and wins. README.md also says that rock doesn't pass the glow on.
- **Caves freezes the page while it checks every par,** and does so again after each Mirror a copy.
  That took 0.8 s with 30 caves of par 12, and 2.3 s with 100.
