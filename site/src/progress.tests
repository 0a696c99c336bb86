import ./chain { chain_of }
import ./play { friends_play, own_play }
import ./word { word }

test "a medal is only ever replaced by a better one" {
  var progress = Progress {}
  progress.record("kesh", Attempt { best: :silver })
  progress.record("kesh", Attempt { words: ["DRUM"], best: each(none, some(Medal.bronze)) })
  expect progress.attempt("kesh") == Attempt { words: ["DRUM"], best: :silver }
  progress.record("kesh", Attempt { best: :gold })
  expect progress.attempt("kesh").best == Medal.gold and progress.attempt("spear").best is none
}

test "a replay stops at a word that's badly marked, isn't listed or breaks a rule" {
  list = ["DRUM", "MOON", "NET", "MAG-ic"].map(word)
  saved: List<Text> = ["DRUM", each("Moon", "MAT", "NET", "MAG-ic"), "MOON"]
  expect replay(saved, chain_of("XXX").steps).listed_start(list) == chain_of("XXX", "DRUM")
}

test "a replay keeps the pronunciation that was saved, where the other would fit too" {
  chain = chain_of("Xxx", each("", "EV-er-y", "EV-ery"))
  expect replay(chain.marked_words(), chain.steps) == chain
}

test "the player's own words are saved, and a friend's never replace them or win a medal" {
  var progress = Progress()
  progress.save(own_play("XxxX--", "EV-ery"), none)
  progress.save(friends_play("XxxX--", "OT-ter re-CORD"), Medal.gold)
  expect progress.attempts.values() == [Attempt { words: ["EV-ery"] }]
}
