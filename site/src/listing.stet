// A cave in the list, which is one of the eight that are built in, or one from the shelf.
import ./carving { Carving }
import ./caves { Level, levels }
import ./shelf { Shelf }

pub type Listing = built_in(index: Int) | carved(id: Text, carving: Carving)

pub const first_cave = Listing.built_in(0)

pub fn built_in_caves() -> List<Listing> {
  List.filled_by(levels.size, index => Listing.built_in(index))
}

pub fn shelved(shelf: Shelf) -> List<Listing> {
  shelf.caves.keys().filter_map(id => shelf.get(id).map(carving => Listing.carved(id, carving)))
}

// A cave that has gone gives way to the first.
pub fn find(shelf: Shelf, label: Str) -> Listing {
  if label.strip_prefix("#") is some(id) and shelf.get(id) is some(carving) {
    return :carved(id, carving)
  }

  built_in_caves().first_where(it => it.label() == label) else first_cave
}

// What tells it from every other cave, whatever is done to it.
pub fn Listing.label(self) -> Text {
  match self {
    :built_in(index) => levels[index].name
    :carved(id, _) => "#{id}"
  }
}

// What its beams and its score are saved under. A new layout has a new key, so that it can't get
// those of the old one, even from a tab that hasn't heard of the change.
pub fn Listing.save_key(self) -> Text {
  match self {
    :built_in(index) => levels[index].name
    :carved(id, carving) => "#{carving.edition}:{id}"
  }
}

pub fn Listing.level(self) -> Level {
  claim if self is :carved(_, it) { result.plan == it.plan and result.solution == it.solution }

  match self {
    :built_in(index) => levels[index]
    :carved(_, it) => Level {
      name: it.name,
      tip: tip_for(it),
      plan: it.plan,
      solution: it.solution,
    }
  }
}

fn tip_for(carving: Carving) -> Str {
  if carving.is_received {
    return "Someone carved this cave for you. Light it with few seeds."
  }

  if carving.is_draft() {
    "This is a draft. Light every alcove to set its par, and then you can share it."
  } else {
    "You carved this cave. A win with fewer seeds lowers its par."
  }
}
