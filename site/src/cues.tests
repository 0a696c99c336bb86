import ./score { Tap }
import ./tune { Note }

// The second bar of a jig, danced twice at two pulses a second.
const twice = Performance {
  score: Score {
    taps: [Tap { strike: :heel, step: 4, start: 6 }, Tap { strike: :toe, step: 5, start: 8 }],
    notes: [Note { voice: :fiddle, pitch: 69, bar: 1, start: 9, length: 3 }],
    from: 6,
    to: 12,
  },
  rounds: 2,
  pulse_seconds: 0.5,
}

test "each tap and note sounds on its pulse, in each round, for as long as it's written" {
  note = Sound.note(:fiddle, 69, 1500)
  expect twice.seconds() == 6.0
  expect twice.cues().map(cue => cue.at) == [0.0, 1.0, 1.5, 3.0, 4.0, 4.5]
  expect twice.cues().map(cue => cue.sound)
    == [:tap(:heel), :tap(:toe), note, :tap(:heel), :tap(:toe), note]
}

test "the dancer is on a step until the next one, and on none outside the performance" {
  times: List<F64> = [-0.1, 0.0, 0.9, 1.0, 2.9, 3.0, 6.0]
  expect times.map(time => Int(twice.step_at(time) else 0)) == [0, 4, 4, 5, 5, 4, 0]
}
