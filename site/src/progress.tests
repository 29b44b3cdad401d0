test "only a better score replaces the best" {
  var progress = Progress {}
  for seeds in [5, 3, 4] { progress.record_win("Grotto", seeds) }
  progress.record_win("Sump", 7)
  expect progress.best.get("Grotto") == 3 and progress.best.get("Sump") == 7
}

test "par earns three stars, and up to two seeds more earn two" {
  expect [2, 3, 4, 5, 6, 12].map(seeds => stars(seeds, 3)) == [3, 3, 2, 2, 1, 1]
}
