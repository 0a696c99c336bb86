import ./routine { Beat, Routine }
import ./tune { Voice }

test "every tune has eight full bars, with a bass note for each half" {
  dance = each(Dance.all)
  pulses = dance.meter.pulses
  routine = Routine.of(dance.meter, List.filled(8 * pulses, Beat.heavy)) else panic("no routine")
  expect tune_of(dance).suits(dance.meter, 8)
  notes = tune_of(dance).notes(routine)
  for bar in 0..8 {
    for voice in [Voice.fiddle, Voice.bass] {
      expect notes.filter(note => note.bar == bar and note.voice == voice).sum(note => note.length)
        == pulses
    }
  }

  expect notes.all(note => note.start / pulses == note.bar)
}
