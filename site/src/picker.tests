import random
import test_tabs { becomes_true, css, role, wait }
import ./player {
  aim_shown, cave, cave_name, color_at, dud, first_light_hint, first_light_winner, flick, go_to,
  open_game, progress_key, scores, shoot, shoot_three, status, tally,
}

with test_tabs

test "a win is scored against par, and leads on to the next cave" {
  set_time_limit(120s)
  tab = open_game()
  shoot(tab, dud)
  shoot(tab, first_light_winner)
  expect tab.is_visible("1 over par") and tab.is_visible(role(:img, "2 of 3 stars"))
  expect color_at(tab, 700.0, 450.0).r < 100
  tab.click("Next cave")
  expect cave_name(tab) == "The Two Chapels" and tab.texts(css(".par")) == ["2"]
  expect tally(tab) == ["0 of 2", "0", "0"] and tab.is_disabled("Undo")

  // This cave's lamp is drawn where the first had open water.
  expect color_at(tab, 700.0, 450.0).r > 240
}

test "the list keeps the best score, whatever is played after it" {
  set_time_limit(120s)
  tab = open_game()
  shoot(tab, first_light_winner)
  expect tab.is_visible("On par")
  tab.click("Start over")
  shoot(tab, dud)
  shoot(tab, first_light_winner)
  tab.reload()
  expect scores(tab)
    == ["Par 1 · Best 1", "Par 2", "Par 2", "Par 2", "Par 3", "Par 3", "Par 4", "Par 6"]
  tab.click("Caves")
  expect tab.is_visible("3 of 24 stars")
}

test "each cave keeps its beams through a visit to another and a reload, and can still be undone" {
  set_time_limit(120s)
  tab = open_game()
  shoot(tab, dud)
  go_to(tab, "Bank Shot")
  tab.reload()
  expect cave_name(tab) == "Bank Shot" and tally(tab) == ["0 of 2", "0", "0"]
  go_to(tab, "First Light")
  tab.reload()
  expect tally(tab) == ["0 of 1", "1", "600"] and status(tab).starts_with("The beam grew 1.7 m")
  tab.click("Undo")
  tab.reload()
  expect tally(tab) == ["0 of 1", "0", "0"]
}

test "a winning seed counts even if the player leaves while it's in flight" {
  tab = open_game()
  flick(tab, first_light_winner)
  if each(true, false) { tab.reload() } else { go_to(tab, "Bank Shot") }
  expect scores(tab)[0] == "Par 1 · Best 1"
}

test "a seed that's undone in flight scores nothing" {
  tab = open_game()
  flick(tab, first_light_winner)
  tab.click("Undo")
  tab.reload()
  expect scores(tab)[0] == "Par 1"
}

test "a win is kept from when the tally shows it, though the victory bar waits for the centuries" {
  set_time_limit(120s)
  tab = open_game()
  flick(tab, first_light_hint)
  expect becomes_true(5s, () => tally(tab)[0] == "1 of 1")
  expect status(tab) == "Centuries pass…" and not tab.is_visible("On par")
  tab.click(each("Undo", "Start over"))
  expect tally(tab) == ["0 of 1", "0", "0"] and scores(tab)[0] == "Par 1 · Best 1"
  tab.reload()
  expect scores(tab)[0] == "Par 1 · Best 1"
  tab.click("Caves")
  expect tab.is_visible("3 of 24 stars")
}

test "a seed that's undone before the last alcove lights scores nothing" {
  set_time_limit(120s)
  tab = open_game()
  flick(tab, first_light_hint)
  expect becomes_true(5s, () => (tally(tab)[2].to_int() else 0) >= 200)
  expect tally(tab)[0] == "0 of 1"
  tab.click("Undo")
  tab.reload()
  expect scores(tab)[0] == "Par 1"
}

test "a save that's damaged, or names an unknown cave, opens the first cave" {
  tab = open_game()
  text = each(`{"cave":"Atlantis"}`, `{"shots":{"First Light":[{"notch":9999,"power":1}]}}`, "[")
  tab.store(:local, progress_key, text)
  tab.reload()
  expect cave_name(tab) == "First Light" and tally(tab) == ["0 of 1", "0", "0"]
}

test "two tabs that play at once keep each other's scores" {
  set_time_limit(120s)
  (one, other) = (open_game(), open_game())
  go_to(other, "The Two Chapels")
  flick(one, first_light_winner)
  shoot(other, ("304", "96"))
  flick(other, ("0", "44"))
  one.press("space")
  other.press("space")
  wait(250ms)
  expect scores(one)[..2] == ["Par 1 · Best 1", "Par 2 · Best 2"]
  expect cave_name(one) == "First Light"
}

test "each cave's stars are counted against its own par" {
  tab = open_game()
  best = `{"best":{"First Light":4,"Bank Shot":4,"Cave of Swords":4}}`
  tab.store(:local, progress_key, best)
  tab.click("Caves")
  expect tab.is_visible("6 of 24 stars")
  earned = [1, 2, 3, 7].map(place => tab.count(css(".picker li:nth-child({place}) .earned")))
  expect earned == [1, 0, 2, 3]
}

test "a damaged shot or score costs no other score, and a real win replaces a false one" {
  set_time_limit(120s)
  tab = open_game()
  shots = `{"First Light":[{"notch":540,"power":20},{"notch":9999,"power":1}]}`
  best = `{"First Light":-3,"Bank Shot":4}`
  tab.store(:local, progress_key, "\{\"shots\":{shots},\"best\":{best}}")
  tab.reload()
  expect tally(tab) == ["0 of 1", "1", "600"]
  expect scores(tab)[..3] == ["Par 1", "Par 2", "Par 2 · Best 4"]
  shoot(tab, first_light_winner)
  tab.reload()
  expect scores(tab)[..3] == ["Par 1 · Best 2", "Par 2", "Par 2 · Best 4"]
}

test "a tab that was left open doesn't erase the beams that were grown in another" {
  set_time_limit(120s)
  (forgotten, tab) = (open_game(), open_game())
  shoot_three(tab)
  shoot(forgotten, ("90", "20"))
  tab.reload()
  expect tally(tab) == ["0 of 1", "4", "2,400"]
}

type Move = shoot | flick | undo | start_over | change_cave | reload

// The model is how many seeds stand in each cave, whichever tab shot them, and how many each tab
// has cleared and can still bring back.
test "tabs play one game between them, and only Undo and Start over take seeds away" {
  set_time_limit(300s)
  names: List<Text> = ["First Light", "The Two Chapels"]
  tabs = [open_game(), open_game()]

  // A small cave is quicker to draw.
  for tab in tabs { tab.resize(400, 700) }

  // The second draw brings beams back twice, and twice has the other tab end the chance to.
  (draw, comebacks) = each((1, 0), (192, 2))
  var seeds = Map.of(names, name => (name, 0)), cleared = [0, 0], dice = random.new(u64(draw))
  var moves = List.filled_by(36, i => Move.all[i % Move.all.size]) + List.filled(6, Move.shoot)
  dice.shuffle(edit moves)
  var brought_back = 0
  for move in moves {
    player = dice.below(2)
    tab = tabs[player]
    name = cave_name(tab)
    count = seeds.get(name) else panic("it's one of the two caves")
    angle = "{90 + 25 * count}"

    // An earlier seed may still be in flight.
    tab.click(cave)
    match move {
      :shoot => shoot(tab, (angle[..], "20"))
      :flick => flick(tab, (angle[..], "20"))
      :undo => tab.press("z")
      :start_over => tab.press("r")
      :change_cave => go_to(tab, names[if name == names[0] { 1 } else { 0 }])
      :reload => tab.reload()
    }

    match move {
      :shoot | :flick => {
        seeds[name] = count + 1
        for i, other in tabs {
          if cave_name(other) == name { cleared[i] = 0 }
        }
      }
      :undo if cleared[player] > 0 => {
        seeds[name] = replace(edit cleared[player], 0)
        brought_back += 1
      }
      :undo => seeds[name] = max(count - 1, 0)
      :start_over => if count > 0 {
        seeds[name] = 0
        cleared[player] = count
      }
      :change_cave | :reload => cleared[player] = 0
    }

    for i, shown in tabs {
      standing = seeds.get(cave_name(shown))
      expect tally(shown)[1].to_int() == standing
      expect shown.is_enabled("Start over") == (standing != 0)
      expect shown.is_enabled("Undo") == (standing != 0 or cleared[i] > 0)
    }
  }

  expect brought_back == comebacks
}

test "another tab's seed leaves the aim alone, and its win counts if that tab is closed in flight" {
  set_time_limit(120s)
  (one, other) = (open_game(), open_game())
  other.type("Angle", "123")
  shoot(one, dud)
  expect aim_shown(other) == ["123.0°", "40"]
  flick(one, first_light_winner)
  one.close()
  other.click("Start over")
  expect scores(other)[0] == "Par 1 · Best 2"
}

test "beams outlast a save that's damaged while they're on the screen" {
  set_time_limit(120s)
  tab = open_game()
  shoot(tab, dud)
  tab.store(:local, progress_key, "[")
  shoot(tab, ("200", "20"))
  tab.reload()
  expect tally(tab)[1] == "2"
}

test "a win that's on the screen keeps its score if the save is removed" {
  set_time_limit(120s)
  tab = open_game()
  shoot(tab, first_light_winner)
  tab.store(:local, progress_key, none)
  tab.reload()
  expect scores(tab)[0] == "Par 1 · Best 1"
}

test "beams that couldn't be saved stay on the screen when another tab saves" {
  set_time_limit(120s)
  tab = open_game()
  tab.set_storage_full(true)
  shoot(tab, dud)
  tab.store(:local, progress_key, `{"cave":"Bank Shot"}`)
  expect tally(tab)[1] == "1" and tab.is_visible("Your changes couldn't be saved on this device.")
}

test "a tab that slept through another's save catches up when it's shown" {
  set_time_limit(120s)
  tab = open_game()
  tab.hide()
  saved = `{"shots":{"First Light":[{"notch":540,"power":20}]}}`
  tab.store(:local, progress_key, saved, is_heard: false)
  tab.show()
  expect tally(tab) == ["0 of 1", "1", "600"]
}
