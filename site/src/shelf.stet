// The caves that have been made or received in this browser.
import json { Json }
import ./aim { Aim }
import ./carving { Carving }

pub data Shelf {
  // They're oldest first, each under a random id, since names may repeat.
  caves: Map<Text, Carving> = Map(),
  // Only a value that has changed is saved, so this is changed to write over a damaged save.
  rewrites: u32 = 0,
}

pub Shelf is Json

// A win in a layout that has since been replaced counts for nothing.
pub fn Shelf.record_win(edit self, id: Str, edition: u32, shots: [Aim]) {
  if edit @caves.get(id) is some(cave) and cave.edition == edition { cave.record_win(shots) }
}

pub fn Shelf.remove(edit self, id: Str) -> Carving? {
  removed = copy try @caves.get(id)
  @caves.retain((other, _) => other != id)
  removed
}

// Reads a save. Whatever is damaged in it is left out, and the rest is kept.
pub fn Shelf.read(text: Str) -> Shelf? {
  json.decode_saved<Shelf>(text) catch _ { return salvage(text) }
}

fn salvage(text: Str) -> Shelf? {
  save = json.parse(text) catch _ { return none }
  var shelf = Shelf {}
  for cave in try save.at("caves").as_object() {
    shelf.caves[cave.name] = Carving.salvage(cave.value) else continue
  }

  shelf
}
