test "a pulse goes from heavy to light to held, unless it begins a bar" {
  var draft = Draft()
  for pulse in [0, 0, 3, 4, 5, 5, 6] { draft.cycle(pulse) }
  expect draft.routine().notation() == "Xxxx-XxxxXxx"
}

test "trying another meter or length loses nothing" {
  var draft = Draft()
  draft.cycle(11)
  draft.bars = 1
  draft.meter = :reel
  expect draft.routine().notation() == "XxXxXxXx"
  draft.bars = 2
  draft.meter = :jig
  expect draft.routine().notation() == "XxxXxxXxxXx-"
}

test "any edits leave a routine" (edits: List<(Meter, Bars, u8)>) {
  var draft = Draft()
  for (meter, bars, pulse) in edits {
    draft.meter = meter
    draft.bars = bars
    draft.cycle(Int(pulse) % draft.beats().size)
    expect draft.routine().bars == bars
  }
}
