// The state of the workshop, and what the maker can do to it.
import extra/undo
import widgets/dialog
import ./carving { Carving, name_from }
import ./caves { Level, levels }
import ./collection { EditedCave }
import ./entries { Entries }
import ./listing { Listing }
import ./piece { Piece }
import ./play
import ./sketch { Change, Sketch }

pub var is_open = false

// It's none while a copy is being carved.
var edited: EditedCave? = none

pub var sketch = sketch_of(levels[0])
pub var entries = Entries(@sketch)
var history = undo.History<Sketch>.new(max_steps: Int.max_value() >> 8)

// A run of typing in the name is one edit.
var is_naming = false

// Where the chosen piece is being dragged to. The sketch doesn't change until it's let go.
pub var held: (Int, Int)? = none

// Why the last edit was refused.
pub var refusal: Text? = none

live has_entries = @entries != Entries(@sketch)
pub live has_edits = @is_open and (@history.can_undo() or @has_entries)

// What Save would lose. It counts numbers that are only typed so far, since Save applies them.
pub live warning: Str? = match @edited {
  some(cave) if not collection.has_cave(cave.id) =>
    "This cave has been deleted. Saving makes a new draft of it."
  some(cave) if cave.before.plan != @sketch.plan or @has_entries =>
    "Saving a changed layout makes this cave a draft again, with no par, beams or best score."
  else => none
}

fn sketch_of(level: Level) -> Sketch {
  Sketch(level.name, level.plan) catch _ { panic("every cave that can be played is sound") }
}

pub fn carve_copy() { begin(play.level, none) }

pub fn edit_cave(id: Str, carving: Carving) {
  begin(Listing.carved(id, carving).level(), EditedCave { id, before: carving })
}

fn begin(take level: Level, take edited: EditedCave?) {
  // A seed that's still in flight may be a winning one.
  play.skip_ahead()
  @is_open = true
  @edited = edited
  @sketch = sketch_of(level)
  @history.clear()
  @refusal = none
  refresh()
}

fn refresh() {
  @entries = Entries(@sketch)
  @is_naming = false
  @held = none
}

pub fn refuse(sentence: Str) {
  @refusal = sentence
  Window.scroll_into_view("refusal")
}

fn attempt(change: Change) {
  before = copy @sketch
  @sketch.apply(change) catch why { return refuse(why.sentence()) }
  if @sketch.plan != before.plan { @history.record(before) }
}

pub fn set_entries(take entries: Entries) { @entries = entries }

// Whatever the maker does next applies the numbers that are typed, so none is lost unnoticed.
// Returns false if one was refused.
pub fn apply_entries() -> Bool {
  @refusal = none
  changes = @entries.changes(@sketch)
  for change in changes { attempt(change else continue) }
  if changes.has(none) { refuse("Places, radii and richness must be whole numbers.") }
  refresh()
  @refusal is none
}

pub fn choose(piece: Piece) {
  _ = apply_entries()
  @sketch.chosen = piece
  refresh()
}

// A drag fills in the fields, so letting go is the same as entering them.
pub fn hold(place: (Int, Int)) {
  @held = place
  @entries = Entries { ..@entries, x: "{place.0}", y: "{place.1}" }
}

pub fn cancel_drag() {
  if @held is not none { refresh() }
}

pub fn make(change: Change) {
  if not apply_entries() { return }
  attempt(change)
  refresh()
}

pub fn type_name(name: Str) {
  if not @is_naming {
    _ = apply_entries()
    @history.record(@sketch)
  }

  @is_naming = true
  @sketch.name = name
}

// Numbers that are only typed so far are the latest edit.
pub fn undo_edit() {
  if not @has_entries { @history.undo(edit @sketch) }
  @refusal = none
  refresh()
}

pub fn save() {
  if not apply_entries() { return }
  name = name_from(@sketch.name) else return refuse("A name must have 1 to 30 characters.")
  collection.keep_cave(Carving.draft(name, @sketch.plan) else panic("a sketch is sound"), @edited)
  @is_open = false
}

pub action cancel() {
  skip if running

  if @has_edits {
    question = "Discard your edits?"
    if not await dialog.confirm(
      question,
      accept: "Discard",
      decline: "Keep carving",
      is_destructive: true,
    ) {
      return
    }
  }

  @is_open = false
}
