// The caves that have been made or received in this browser. Each is checked as it's taken down,
// so a page that opens one cave doesn't wait for all the others.
import json { Json }
import ./aim { Aim }
import ./carving { Carving, EditionStep, Unchecked }
import ./merge { Keepable, merge }
import ./plan { Plan }
import ./progress { read_shots }

pub type Shelf {
  // They're oldest first, each under a random id, since names may repeat.
  pub readonly caves: Map<Text, Unchecked> = Map(),
  // Only a value that has changed is saved, so this is changed to write over a damaged save.
  pub rewrites: u32 = 0,
}

pub Shelf is Json

pub fn Shelf.get(self, id: Str) -> Carving? { (try @caves.get(id)).checked() }

pub fn Shelf.put(edit self, id: Str, carving: Carving) { @caves[id] = carving.unchecked() }

// Adds a cave unless one has its name, layout and par shots, and returns the id that it's under.
pub fn Shelf.receive(edit self, new_id: Str, carving: Carving) -> Text {
  for id, it in @caves {
    if carving.matches(it.name, it.plan, it.solution) { return id }
  }

  @put(new_id, carving)
  new_id
}

// A win in a layout that has since been replaced counts for nothing.
pub fn Shelf.record_win(edit self, id: Str, edition: u32, shots: [Aim]) {
  var cave = @get(id) else return
  if cave.edition != edition { return }
  cave.record_win(shots)
  @put(id, cave)
}

// Makes just the changes from `before` to `after`, so that a new name can't undo another tab's new
// layout. Returns the cave that was there, or none if it has been deleted.
pub fn Shelf.revise(
  edit self,
  id: Str,
  before: Carving,
  after: Carving,
  step: EditionStep,
) -> Carving? {
  was = try @get(id)
  var cave = copy was
  if after.name != before.name { cave.rename(after.name) }
  if after.plan != before.plan { cave.reshape(after, step) }
  @put(id, cave)
  was
}

pub fn Shelf.remove(edit self, id: Str) -> Carving? {
  removed = @get(id)
  @caves.retain((other, _) => other != id)
  removed
}

pub Shelf is Keepable {
  fn new() -> Shelf { Shelf {} }

  // Reads a save. Whatever is damaged in it is left out, and the rest is kept.
  fn read(text: Str) -> Shelf? {
    json.decode_saved<Shelf>(text) catch _ { return salvage(text) }
  }

  fn merged(base: Shelf, ours: Shelf, theirs: Shelf) -> Shelf {
    // A cave that only one tab has made, changed or deleted is as that tab left it.
    claim every id: Text {
      if theirs.caves.get(id) == base.caves.get(id) { result.caves.get(id) == ours.caves.get(id) }
    }

    claim every id: Text {
      if ours.caves.get(id) == base.caves.get(id) { result.caves.get(id) == theirs.caves.get(id) }
    }

    // No cave goes unless a tab deleted it, and not then if the other has edited it.
    claim every id, cave in ours.caves {
      result.caves.has(id)
        or (not theirs.caves.has(id)
          and base.caves.get(id) is some(was)
          and was.name == cave.name
          and was.edition == cave.edition)
    }

    claim every id, cave in theirs.caves {
      result.caves.has(id) or (not ours.caves.has(id) and base.caves.get(id) == cave)
    }

    Shelf { ..ours, caves: merge(base.caves, ours.caves, theirs.caves, settle) }
  }
}

fn salvage(text: Str) -> Shelf? {
  save = json.parse(text) catch _ { return none }
  var shelf = Shelf {}
  for cave in try save.at("caves").as_object() {
    shelf.caves[cave.name] = salvage_cave(cave.value) else continue
  }

  shelf
}

fn salvage_cave(saved: json.Node) -> Unchecked? {
  solution = read_shots(saved.at("solution"))
  Unchecked {
    name: saved.at("name").as_text() else "",
    plan: saved.at("plan").decode<Plan>() catch _ { return none },
    // A cave that has a par may be someone else's.
    is_received: saved.at("is_received").as_bool() else (not solution.is_empty()),
    solution,
    edition: saved.at("edition").decode<u32>() catch _ { 0 },
  }
}

// Both tabs have changed one cave. As at Save, ours replaces only the name or layout that it
// edited.
fn settle(base: Unchecked?, ours: Unchecked?, theirs: Unchecked?) -> Unchecked? {
  our = ours else return theirs
  was = base else return our
  (is_renamed, is_reshaped) = (our.name != was.name, our.edition != was.edition)

  // A par alone doesn't bring back a cave that they've deleted.
  their = theirs else return if is_renamed or is_reshaped { our } else { none }
  name = if is_renamed { our.name } else { their.name }
  var cave = Unchecked { ..if is_reshaped { our } else { their }, name }.checked() else return our
  if cave.edition == our.edition { cave.record_win(our.solution) }
  cave.unchecked()
}
