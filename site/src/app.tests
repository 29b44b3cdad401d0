import test_tabs { open_tab, role, wait }

with test_tabs

test "the page shows the cave" {
  tab = open_tab("/")
  wait(100ms)
  expect tab.is_visible(role(:img, "The cave"))
}
