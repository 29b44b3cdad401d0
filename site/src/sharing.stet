// Sending a cave as a link, and opening the link that the page was given.
import browser
import router
import ./carving { Carving }
import ./collection
import ./link
import ./play
import ./titled_dialog { TitledDialog }
import ./workshop

// `outcome` says whether it was copied, once that's known.
data Shared { name: Text, address: Text, outcome: Text = "" }

var shared: Shared? = none

pub action share(carving: Carving) {
  restart if running

  address = "{window.origin}/#{link.write(carving)}"
  @shared = Shared { name: carving.name, address }
  is_copied = await Clipboard.write(address)
  if edit @shared is some(it) {
    it.outcome = if is_copied {
      "The link is copied. Whoever opens it gets this cave, and its par to beat."
    } else {
      "This browser wouldn't copy the link, so select it and copy it yourself."
    }
  }
}

pub view SharedLink() {
  if @shared is some(it) {
    <TitledDialog
      class="share"
      aria-label="Share"
      heading="Share {it.name}"
      on.close={@shared = none}
    >
      <label>"Link" <input readonly value={it.address}/></label>
      <p role="status">{it.outcome}</p>
    </TitledDialog>
  }
}

task open_link {
  restart on router.fragment()

  fragment = router.fragment()
  if fragment.is_empty() { return }

  // Otherwise a reload would open the link again, whatever has been done since.
  router.replace("/")
  carving = link.read(fragment) catch bad {
    return if workshop.is_open { workshop.refuse(bad.sentence()) } else { play.say(bad.sentence()) }
  }

  collection.receive_cave(carving)
  workshop.cancel()
}
