import test_tabs { css }
import ./player { dud, first_light_winner, open_game, progress_key, scores, shoot }

with test_tabs

test "the list keeps the best score, whatever is played after it" {
  set_time_limit(120s)
  tab = open_game()
  shoot(tab, first_light_winner)
  expect tab.is_visible("On par")
  tab.click("Start over")
  shoot(tab, dud)
  shoot(tab, first_light_winner)
  tab.reload()
  expect scores(tab)
    == ["Par 1 · Best 1", "Par 2", "Par 2", "Par 2", "Par 3", "Par 3", "Par 4", "Par 6"]
  tab.click("Caves")
  expect tab.is_visible("3 of 24 stars")
}

test "each cave's stars are counted against its own par" {
  tab = open_game()
  best = `{"best":{"First Light":4,"Bank Shot":4,"Cave of Swords":4}}`
  tab.store(:local, progress_key, best)
  tab.click("Caves")
  expect tab.is_visible("6 of 24 stars")
  earned = [1, 2, 3, 7].map(place => tab.count(css(".picker li:nth-child({place}) .earned")))
  expect earned == [1, 0, 2, 3]
}
