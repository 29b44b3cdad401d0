const chained = Light { beams: [some([1, 0]), some([1]), none], alcoves: [some([1, 0]), none] }

fn after_quarters(count: Int) -> Glow {
  var glow = Glow {}
  for _ in 0..count { glow = glow.after(chained, 0.25) }
  glow
}

test "the glow passes from the lamp along the chain, and last to the alcove" {
  expect after_quarters(2) == Glow { beams: [0.0, 1.0, 0.0], alcoves: [0.0, 0.0] }
  expect after_quarters(4) == Glow { beams: [1.0, 1.0, 0.0], alcoves: [0.0, 0.0] }
  expect after_quarters(8) == Glow { beams: [1.0, 1.0, 0.0], alcoves: [1.0, 0.0] }
}

test "what loses its light goes dark at once" {
  undone = Light { beams: [none], alcoves: [none, none] }
  expect after_quarters(8).after(undone, 0.01) == Glow { beams: [0.0], alcoves: [0.0, 0.0] }
}
