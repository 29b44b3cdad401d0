// Two tabs that play one game. Their carved caves are tried in listing.tests and toolbox.tests.
import random
import test_tabs { wait }
import ./player {
  aim_shown, cave, cave_name, dud, first_light_winner, flick, go_to, open_game, progress_key,
  scores, shoot, shoot_three, tally,
}

with test_tabs

test "two tabs that play at once keep each other's scores" {
  set_time_limit(120s)
  (one, other) = (open_game(), open_game())
  go_to(other, "The Two Chapels")
  flick(one, first_light_winner)
  shoot(other, ("304", "96"))
  flick(other, ("0", "44"))
  one.press("space")
  other.press("space")
  wait(250ms)
  expect scores(one)[..2] == ["Par 1 · Best 1", "Par 2 · Best 2"]
  expect cave_name(one) == "First Light"
}

test "a tab that was left open doesn't erase the beams that were grown in another" {
  set_time_limit(120s)
  (forgotten, tab) = (open_game(), open_game())
  shoot_three(tab)
  shoot(forgotten, ("90", "20"))
  tab.reload()
  expect tally(tab) == ["0 of 1", "4", "2,400"]
}

type Move = shoot | flick | undo | start_over | change_cave | reload

// The model is how many seeds stand in each cave, whichever tab shot them, and how many each tab
// has cleared and can still bring back.
test "tabs play one game between them, and only Undo and Start over take seeds away" {
  set_time_limit(300s)
  names: List<Text> = ["First Light", "The Two Chapels"]
  tabs = [open_game(), open_game()]

  // A small cave is quicker to draw.
  for tab in tabs { tab.resize(400, 700) }

  // The second draw brings beams back twice, and twice has the other tab end the chance to.
  (draw, comebacks) = each((1, 0), (192, 2))
  var seeds = Map.of(names, name => (name, 0)), cleared = [0, 0], dice = random.new(u64(draw))
  var moves = List.filled_by(36, i => Move.all[i % Move.all.size]) + List.filled(6, Move.shoot)
  dice.shuffle(edit moves)
  var brought_back = 0
  for move in moves {
    player = dice.below(2)
    tab = tabs[player]
    name = cave_name(tab)
    count = seeds.get(name) else panic("it's one of the two caves")
    angle = "{90 + 25 * count}"

    // An earlier seed may still be in flight.
    tab.click(cave)
    match move {
      :shoot => shoot(tab, (angle[..], "20"))
      :flick => flick(tab, (angle[..], "20"))
      :undo => tab.press("z")
      :start_over => tab.press("r")
      :change_cave => go_to(tab, names[if name == names[0] { 1 } else { 0 }])
      :reload => tab.reload()
    }

    match move {
      :shoot | :flick => {
        seeds[name] = count + 1
        for i, other in tabs {
          if cave_name(other) == name { cleared[i] = 0 }
        }
      }
      :undo if cleared[player] > 0 => {
        seeds[name] = replace(edit cleared[player], 0)
        brought_back += 1
      }
      :undo => seeds[name] = max(count - 1, 0)
      :start_over => if count > 0 {
        seeds[name] = 0
        cleared[player] = count
      }
      :change_cave | :reload => cleared[player] = 0
    }

    for i, shown in tabs {
      standing = seeds.get(cave_name(shown))
      expect tally(shown)[1].to_int() == standing
      expect shown.is_enabled("Start over") == (standing != 0)
      expect shown.is_enabled("Undo") == (standing != 0 or cleared[i] > 0)
    }
  }

  expect brought_back == comebacks
}

test "another tab's seed leaves the aim alone, and its win counts if that tab is closed in flight" {
  set_time_limit(120s)
  (one, other) = (open_game(), open_game())
  other.type("Angle", "123")
  shoot(one, dud)
  expect aim_shown(other) == ["123.0°", "40"]
  flick(one, first_light_winner)
  one.close()
  other.click("Start over")
  expect scores(other)[0] == "Par 1 · Best 2"
}

test "a tab that slept through another's save catches up when it's shown" {
  set_time_limit(120s)
  tab = open_game()
  tab.hide()
  saved = `{"shots":{"First Light":[{"notch":540,"power":20}]}}`
  tab.store(:local, progress_key, saved, is_heard: false)
  tab.show()
  expect tally(tab) == ["0 of 1", "1", "600"]
}
