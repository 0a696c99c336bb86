pub fn jig(notation: Str) -> Routine { Routine.read(:jig, notation) else panic("it isn't a jig") }

test "a held step is still one step" {
  routine = jig("Xxx X-x|X-- xX-")
  expect routine.bars == 2 and routine.pulses() == 12
  expect routine.stresses() == [:heavy, :light, :light, :heavy, :light, :heavy, :light, :heavy]
  expect routine.steps.map(step => step.start) == [0, 1, 2, 3, 5, 6, 9, 10]
  expect routine.steps.map(step => step.length) == [1, 1, 1, 2, 1, 3, 1, 2]
  expect routine.steps.map(step => step.bar) == [0, 0, 0, 0, 0, 1, 1, 1]
}

test "a reel has eight pulses to the bar" {
  expect Routine.read(:reel, "XxXx XxXx")?.bars == 1
  expect Routine.read(:reel, "Xxx Xxx") is none
}

test "only one to eight whole bars, each begun by a step, make a routine" {
  expect Routine.read(:jig, each("", "Xxx", "Xxx Xxx X", "-xx Xxx", "Xxx Xxx|-xx Xxx", "Xxx Xxé"))
    is none
  expect Routine.read(:jig, "XxxXxx".repeat(8)) is not none
  expect Routine.read(:jig, "XxxXxx".repeat(9)) is none
}

test "a routine is read back from its notation" (meter: Meter, bars: List<[Beat; 8]>) {
  beats = bars.flat_map(bar => bar[..meter.pulses])
  routine = Routine.of(meter, beats) else return
  expect routine.beats() == beats
  expect Routine.read(meter, routine.notation()) == routine
}

test "a bar is complete once its last step is covered" {
  routine = jig("Xxx X--|Xxx X--")
  expect not routine.is_bar_complete(0, 3) and routine.is_bar_complete(0, 4)
  expect not routine.is_bar_complete(1, 7) and routine.is_bar_complete(1, 8)
}
