import ./routine { Beat, jig }
import ./word { Stress }

test "a piece is found again by its key" {
  piece = each(Piece.listed(:spear), :homemade(jig("Xxx X--")))
  expect Piece.from_key(piece.key()) == piece
}

// A bar's first step, and enough beats to follow it in either meter.
type Bars = List<(Stress, [Beat; 7])> where 1 <= it.size <= 8

test "any homemade routine is found again by its key" (meter: Meter, bars: Bars) {
  var beats = List<Beat>()
  for (first, rest) in bars {
    beats.push(if first == :heavy { :heavy } else { :light })
    beats.extend(rest[..meter.pulses - 1])
  }

  piece = Piece.homemade(Routine.of(meter, beats) else panic("it isn't a routine"))
  expect Piece.from_key(piece.key()) == piece
}

expect Piece.homemade(jig("Xxx X--")).key() == "jig.XxxX--"
expect Piece.from_key(each("", "waltz", "jig.", "jig.Xx", "waltz.XxxXxx", "reel.XxxXxx")) is none

test "each dance leads to the next, until the last" {
  expect Piece.listed(:kesh).next() == Piece.listed(:soldier)
  expect Piece.listed(:spear).next() is none and Piece.homemade(jig("XxxXxx")).next() is none
}

test "a homemade routine's tune is in its own meter" {
  meter = each(Meter.all)
  routine = Routine.read(meter, "X".repeat(meter.pulses)) else panic("it isn't a routine")
  melody = Piece.homemade(routine).notes().filter(note => note.voice == :fiddle)
  expect melody.sum(note => note.length) == meter.pulses
}
