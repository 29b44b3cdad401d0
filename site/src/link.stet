// A cave as the part of a link that follows its #.
import bytes { Bytes }
import codec
import crc
import ./aim { Aim }
import ./carving { Carving, name_from }
import ./flaw { Flaw, flaw_in }
import ./plan { Plan }

// People keep links, so this is a saved type. The plan is as shown, and the shots are as played.
data Parcel { name: Text, plan: Plan, shots: List<Aim> }
Parcel is Bytes

// A mirror image's link begins with this.
const mirror_mark = "m."

pub type BadLink = damaged | unsound(Flaw) | not_won

pub fn BadLink.sentence(self) -> Text {
  match self {
    :damaged => "That link is damaged or cut short, so it added no cave."
    :unsound(flaw) => "That link's cave is unsound. {flaw.sentence}"
    :not_won => "That link's shots don't win its cave with the last one, so it wasn't added."
  }
}

pub fn write(carving: Carving) -> Text {
  wrapped(Parcel { name: carving.name, plan: carving.plan, shots: carving.solution })
}

// Without the checksum, a changed letter could make another cave that's just as sound.
fn wrapped(parcel: Parcel) -> Text {
  mark = if parcel.plan.is_mirrored { mirror_mark } else { "" }
  body = "{mark}{codec.base64_url(bytes.encode(parcel))}"
  "{body}.{checksum(body)}"
}

fn checksum(body: Str) -> Text { Int(crc.crc32(0, body)).hex(8) }

fn unwrapped(fragment: Str) -> Parcel? {
  (body, sum) = fragment.cut_last('.')
  if (try sum) != checksum(body) { return none }
  encoded =
    try codec.from_base64_exact(body.strip_prefix(mirror_mark) else body, codec.base64_url_safe)
  var parcel = try bytes.try_decode<Parcel>(encoded)
  parcel.plan.is_mirrored = body.starts_with(mirror_mark)
  parcel
}

pub fn read(fragment: Str) -> Carving fails BadLink {
  claim if succeeds { result.is_received and not result.solution.is_empty() }

  parcel = unwrapped(fragment) else fail BadLink.damaged
  name = name_from(parcel.name) else fail BadLink.damaged
  if flaw_in(parcel.plan) is some(flaw) { fail BadLink.unsound(flaw) }
  Carving.received(name, parcel.plan, parcel.shots) else fail BadLink.not_won
}
