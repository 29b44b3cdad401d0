import widgets/shortcuts
import ./keys
import ./round { seeds_in_pouch }
import ./titled_dialog { TitledDialog }

pub view Help(on.close) {
  <TitledDialog class="help" aria-label="How to play" heading="How to play" on.close={on.close()}>
    <p>"Light every alcove with as few of your {seeds_in_pouch} seeds as you can."</p>
    <ol>
      <li>
        <b>"Flick a seed. "</b>
        "Drag back anywhere and let go. It rebounds until it's slow enough to stick."
      </li>
      <li>
        <b>"Centuries pass. "</b>
        "Its beam grows back along the line that it came in on, until it meets something solid. "
        "Tap the cave to skip ahead."
      </li>
      <li>
        <b>"Beams eat the green mineral. "</b>
        "They compete for it. A tip that runs out gets no further, and a beam that runs out all "
        "along its sides stops thickening too."
      </li>
      <li>
        <b>"Touching beams carry the glow. "</b>
        "An alcove lights when a chain of them runs from the lamp into its ring."
      </li>
      <li>
        <b>"Every beam is a wall. "</b>
        "Later seeds can rebound from it or stick to it. If you wall yourself in, undo."
      </li>
    </ol>
    <p>"To make a cave of your own, open Caves and carve a copy. Win it, and you can share it."</p>
    <p>
      "To play a cave from the other side, choose Mirror a copy there. It keeps the par and hints."
    </p>
    <details class="wide-only">
      <summary>"Keys"</summary>
      <shortcuts.Sheet commands={keys.commands}/>
    </details>
  </TitledDialog>
}
