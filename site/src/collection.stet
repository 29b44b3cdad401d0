// The caves that the player has made or received, and what can be done to that list.
import page
import ./carving { Carving, EditionStep }
import ./caves { levels }
import ./listing { Listing }
import ./play
import ./saves

pub live own_caves = listing.shelved(saves.shelf.value)

pub fn has_cave(id: Str) -> Bool { saves.shelf.value.caves.has(id) }

fn add_cave(take carving: Carving) {
  id = page.uuid()
  saves.shelf.change(it => it.put(id, carving))
  play.enter(Listing.carved(id, carving).label())
}

// A cave that's being edited, and how it was when the workshop opened.
pub data EditedCave { id: Text, before: Carving }

// Saves a draft from the workshop, in place of any cave that it was an edit of, and opens it.
pub fn keep_cave(take draft: Carving, take edited: EditedCave?) {
  EditedCave { id, before } = edited else return add_cave(draft)
  step = EditionStep(1 + Random.below(u32.max_value()))
  was = saves.shelf.change(it => it.revise(id, before, draft, step)) else return add_cave(draft)
  replaced = Listing.carved(id, was)
  play.enter(replaced.label())
  if replaced.save_key() != play.save_key { saves.forget(replaced.save_key()) }
}

pub fn mirror_cave() {
  // A seed that's still in flight may be a winning one, which sets the par.
  play.skip_ahead()
  image = Carving.mirror_of(play.level.name, play.level.plan, play.level.solution)
  add_cave(image else panic("every cave that can be played is sound"))
}

pub fn receive_cave(take carving: Carving) {
  if levels.find_where(it => carving.matches(it.name, it.plan, it.solution)) is some(index) {
    return play.enter(Listing.built_in(index).label())
  }

  new_id = page.uuid()
  id = saves.shelf.change(it => it.receive(new_id, carving))
  play.enter(Listing.carved(id, carving).label())
}

pub fn delete_cave(id: Str) {
  deleted = saves.shelf.change(it => it.remove(id))
  play.follow_shelf()
  if deleted is some(carving) { saves.forget(Listing.carved(id, carving).save_key()) }
}
