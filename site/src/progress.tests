test "only a better score replaces the best" {
  var progress = Progress {}
  for seeds in [5, 3, 4] { progress.record_win("Grotto", seeds) }
  progress.record_win("Sump", 7)
  expect progress.best.get("Grotto") == 3 and progress.best.get("Sump") == 7
}

test "par earns three stars, and up to two seeds more earn two" {
  expect [2, 3, 4, 5, 6, 12].map(seeds => stars(seeds, 3)) == [3, 3, 2, 2, 1, 1]
}

test "a save reads back as it was written" (progress: Progress) {
  expect Progress.read(json.encode(progress)) == progress
}

const shot = Aim { notch: 20, power: 56 }

// A save with a place for one more shot and one more score, both in the Grotto.
fn save_with(middle_shot: Str = json.encode(shot), score: Str = "3") -> Text {
  good = json.encode(shot)
  """
    \{"cave":"Sump","shots":\{"Grotto":[{good},{middle_shot},{good}],"Sump":[{good}]},
    "best":\{"Dome":1,"Grotto":{score},"Sump":12}}
    """
}

fn whole_save() -> Progress {
  json.try_decode<Progress>(save_with()) else panic("it's undamaged")
}

test "a damaged shot loses only itself and the later shots in its cave" {
  damaged = each(`{"notch":720,"power":50}`, `{"notch":0,"power":9}`, `{"notch":0}`, "null", "7")
  var expected = whole_save()
  expected.shots["Grotto"] = [shot]
  expect Progress.read(save_with(middle_shot: damaged)) == expected
}

test "a score that no round could earn is dropped, and nothing else is" {
  score = each("-3", "0", "13", "2.5", `"2"`, "null", "99999999999999999999")
  var expected = whole_save()
  _ = expected.best.swap_remove("Grotto")
  expect Progress.read(save_with(score: score)) == expected
}

test "scores outlast damage to any other part of a save" {
  damage = each(`"cave":7`, `"shots":[]`, `"shots":{"Sump":"none"}`, `"unknown":1`)
  progress = Progress.read("\{{damage},\"best\":\{\"Sump\":2}}") else panic("it's JSON")
  expect progress.best.get("Sump") == 2
}

expect Progress.read("[") is none
