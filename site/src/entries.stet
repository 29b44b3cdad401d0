// What's typed in the workshop's number fields.
import ./sketch { Change, Sketch }

// All but `water` are about the chosen piece, and only a patch has the last two.
pub data Entries { water: Text, x: Text, y: Text, radius: Text = "", richness: Text = "" }

pub fn Entries.new(sketch: Sketch) -> Entries {
  (x, y) = sketch.chosen.place(sketch.plan)
  var entries = Entries { water: "{sketch.plan.richness}", x: "{x}", y: "{y}" }
  if sketch.chosen is :patch(index) {
    entries.radius = "{sketch.plan.patches[index].radius}"
    entries.richness = "{sketch.plan.patches[index].richness}"
  }

  entries
}

// The changes that they ask for, or none if one isn't a whole number. A piece's numbers make one
// change, so that it never has to pass through a place that's half typed.
pub fn Entries.changes(self, sketch: Sketch) -> List<Change>? {
  place = (try whole(@x), try whole(@y))
  to_piece: Change = if sketch.chosen is :patch(_) {
    :set_patch(place, try whole(@radius), try whole(@richness))
  } else {
    :move(place)
  }

  [to_piece, :set_richness(try whole(@water))]
}

fn whole(text: Str) -> Int? { text.trim().to_int() }
