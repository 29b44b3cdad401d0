// What's typed in the workshop's number fields.
import ./sketch { Change, Sketch }

// All but `water` are about the chosen piece, and only a patch has the last two.
pub data Entries { water: Text, x: Text, y: Text, radius: Text = "", richness: Text = "" }

pub fn Entries.new(sketch: Sketch) -> Entries {
  (x, y) = sketch.chosen.place(sketch.plan)
  var entries = Entries { water: "{sketch.plan.richness}", x: "{x}", y: "{y}" }
  if sketch.chosen is :patch(index) {
    entries.radius = "{sketch.plan.patches[index].radius}"
    entries.richness = "{sketch.plan.patches[index].richness}"
  }

  entries
}

// The two edits that they ask for. Each is none if one of its own numbers isn't whole.
pub fn Entries.changes(self, sketch: Sketch) -> List<Change?> {
  [@to_piece(sketch), whole(@water).map(richness => Change.set_richness(richness))]
}

// A piece's numbers make one change, so that it never has to pass through a place that's half
// typed.
fn Entries.to_piece(self, sketch: Sketch) -> Change? {
  place = (try whole(@x), try whole(@y))
  if sketch.chosen is not :patch(_) { return :move(place) }
  :set_patch(place, try whole(@radius), try whole(@richness))
}

fn whole(text: Str) -> Int? { text.trim().to_int() }
