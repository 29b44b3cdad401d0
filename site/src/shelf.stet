// The caves that have been made or received in this browser.
import json { Json }
import ./carving { Carving }

// They're oldest first, each under a random id, since names may repeat.
pub data Shelf { caves: Map<Text, Carving> = Map() }
pub Shelf is Json

// Reads a save. Whatever is damaged in it is left out, and the rest is kept.
pub fn Shelf.read(text: Str) -> Shelf? {
  json.decode_saved<Shelf>(text) catch _ { return salvage(text) }
}

fn salvage(text: Str) -> Shelf? {
  save = json.parse(text) catch _ { return none }
  var shelf = Shelf {}
  for cave in try save.at("caves").as_object() {
    shelf.caves[cave.name] = Carving.salvage(cave.value) else continue
  }

  shelf
}
