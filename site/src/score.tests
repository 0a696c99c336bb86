import ./chain { chain_of }
import ./routine { jig }
import ./tune { Tune }

fn score_for(words: Str) -> Score {
  routine = jig("Xxx X-x|Xxx X--")
  tune = Tune { sharps: "", melody: "C6|D6", roots: "CC DD" }.notes(routine)
  of_words(routine, tune, chain_of("XxxXxXxxX", words))
}

fn melody(score: Score) -> List<Int> {
  score.notes.filter(note => note.voice == :fiddle).map(note => note.pitch)
}

test "stressed syllables are heels, and the others are toes" {
  score = score_for("BUT-ter-fly YO-del")
  expect score.taps.map(tap => tap.strike) == [:heel, :toe, :toe, :heel, :toe]
  expect score.taps.map(tap => tap.start) == [0, 1, 2, 3, 5]
  expect score.to == 6
}

test "the tune joins in a bar at a time" {
  expect score_for("") == Score { taps: [], notes: [], from: 0, to: 0 }
  expect melody(score_for("BUT-ter-fly YAK")) == []
  expect melody(score_for("BUT-ter-fly YAK ka-ZOO")) == [60]
  expect melody(score_for("BUT-ter-fly YO-del LEM-on nor ROPE")) == [60, 62]
}

test "a passage can begin at a later bar" {
  score = score_for("BUT-ter-fly YO-del LEM-on nor ROPE").starting_at(6)
  expect score.taps.map(tap => tap.step) == [5, 6, 7, 8] and melody(score) == [62]
  expect (score.from, score.to) == (6, 12)
}
