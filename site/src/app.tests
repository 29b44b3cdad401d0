import test_tabs { wait }
import ./player { color_at, open_game, pull }

with test_tabs

test "pulling back and letting go grows a beam from the alcove to the lamp" {
  tab = open_game()
  expect color_at(tab, 1100.0, 406.0).r < 60
  pull(tab, -139.0, 32.0)
  tab.pointer_up()
  wait(6s)
  expect color_at(tab, 1100.0, 406.0).r > 150
}

test "the alcove is drawn dark until a lit beam reaches it" {
  tab = open_game()
  expect color_at(tab, 1262.0, 490.0).r < 70
  pull(tab, -139.0, 32.0)
  tab.pointer_up()
  wait(7s)
  expect color_at(tab, 1262.0, 490.0).r > 100
}
