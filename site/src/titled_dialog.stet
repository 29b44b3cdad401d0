// A dialog that begins with its heading and a Close button.
import icons { Icon }
import widgets/dialog { Dialog }

pub view TitledDialog(heading: Str, note: Str? = none, on.close, children: view(), ...Dialog) {
  <Dialog on.close={on.close()} ...>
    <div class="row">
      <h2>{heading}</h2>
      if note is some(text) { <p class="muted">{text}</p> }
      <button class="ghost icon end" aria-label="Close" on.click={on.close()}>
        <Icon name={icons.x}/>
      </button>
    </div>
    children()
  </Dialog>
}
