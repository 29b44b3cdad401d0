import test_tabs { BrowserTab, css, role }
import ./caves { levels }
import ./plan { Plan }
import ./player {
  aim_shown, carve_copy, cave_name, delete_cave, dud, follow_hint, go_to, high_lamp_winner,
  open_game, own_caves, refusal, shelve, shoot, status, tally,
}
import ./samples { carved, high_lamp, link_a, two_shots }

with test_tabs

const damaged = "That link is damaged or cut short, so it added no cave."

// The link is either loaded afresh, or pasted over the address of a page that's open.
fn follow(tab: BrowserTab, fragment: Str, is_fresh: Bool = true) {
  if is_fresh { tab.visit("/?elsewhere") }
  tab.visit("/#{fragment}")
}

test "Share shows the link and copies it, once the cave has a par" {
  set_time_limit(120s)
  tab = open_game()
  shelve(tab, [carved("High Lamp", high_lamp, [])])
  tab.click("Caves")
  expect tab.is_disabled("Share High Lamp")
  tab.click(css(".own b"))
  shoot(tab, dud)
  shoot(tab, high_lamp_winner)
  if each(true, false) {
    tab.click("Share")
  } else {
    tab.click("Caves")
    tab.click("Share High Lamp")
  }

  address = tab.value("Link")
  expect address.starts_with("http") and address.ends_with("/#{link_a}") and tab.copied() == address
  expect tab.has_text(role(:dialog, "Share"), "The link is copied.")

  // The maker's own link opens the cave that it came from.
  follow(tab, link_a)
  expect tally(tab)[1] == "2" and own_caves(tab) == ["High Lamp: Par 2 · Best 2"]
}

test "a link adds its cave once, which can be played and shared but not edited" {
  set_time_limit(180s)
  tab = open_game()
  is_fresh = each(true, false)
  follow(tab, link_a, is_fresh: is_fresh)
  expect cave_name(tab) == "High Lamp" and tally(tab) == ["0 of 1", "0", "0"]
  expect own_caves(tab) == ["High Lamp: Par 2"]
  tab.click("Caves")
  expect tab.texts(css(".own .actions button")) == ["Share", "Delete"]
  tab.click("Close")
  tab.click("Hint")
  expect aim_shown(tab) == ["270.0°", "20"]
  shoot(tab, high_lamp_winner)
  expect tab.is_visible("1 under par") and tab.is_visible(role(:img, "3 of 3 stars"))
  expect own_caves(tab) == ["High Lamp: Par 2 · Best 1"]
  tab.click("Share")
  expect tab.value("Link").ends_with("/#{link_a}")
  tab.click("Close")
  follow(tab, link_a, is_fresh: is_fresh)
  expect tab.is_visible("1 under par") and own_caves(tab) == ["High Lamp: Par 2 · Best 1"]
  go_to(tab, "Bank Shot")
  tab.reload()
  expect cave_name(tab) == "Bank Shot"

  shoot(tab, dud)
  before = tab.stored_keys(:local).map(key => tab.stored(:local, key))
  follow(tab, link_a[..link_a.size * 2 / 3], is_fresh: is_fresh)
  expect status(tab) == damaged and cave_name(tab) == "Bank Shot" and tally(tab)[1] == "1"
  expect tab.stored_keys(:local).map(key => tab.stored(:local, key)) == before
}

test "a received cave's copy is a draft, and one that's deleted comes back empty" {
  set_time_limit(120s)
  tab = open_game()
  follow(tab, link_a)
  shoot(tab, high_lamp_winner)
  carve_copy(tab)
  tab.type("Name", "Mine")
  tab.click("Save")
  delete_cave(tab, "High Lamp")
  follow(tab, link_a)
  expect tally(tab)[1] == "0" and own_caves(tab) == ["Mine: Draft", "High Lamp: Par 2"]
}

test "a link opens a listed cave only if its name, layout and par shots all match" {
  set_time_limit(120s)
  tab = open_game()
  shelve(tab, [
    carved("Attic", high_lamp, two_shots),
    carved("High Lamp", high_lamp, two_shots[1..]),
    carved("High Lamp", Plan { ..high_lamp, richness: 171 }, two_shots),
  ])
  follow(tab, link_a)
  expect own_caves(tab).size == 4
  follow(tab, link.write(carved("Bank Shot", levels[2].plan, levels[2].solution)))
  expect cave_name(tab) == "Bank Shot" and own_caves(tab).size == 4
}

test "a link that's pasted over the workshop doesn't lose its edits unasked" {
  set_time_limit(120s)
  tab = open_game()
  carve_copy(tab)
  tab.type("Name", "Mine")
  follow(tab, "nonsense", is_fresh: false)
  expect refusal(tab) == damaged
  follow(tab, link_a, is_fresh: false)
  tab.click("Keep carving")
  tab.click("Save")
  expect own_caves(tab) == ["High Lamp: Par 2", "Mine: Draft"]
}

test "following Hint from empty lights a received cave in par" {
  set_time_limit(120s)
  tab = open_game()
  tab.resize(400, 700)
  follow(tab, link.write(carved("Giants", levels[7].plan, levels[7].solution)))
  for _ in 0..6 { follow_hint(tab) }
  expect tally(tab) == ["4 of 4", "6", "3,600"] and tab.is_visible("On par")
}
