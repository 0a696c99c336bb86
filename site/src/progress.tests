import ./play { friends_play, own_play }

test "a medal is only ever replaced by a better one" {
  var progress = Progress {}
  progress.record("kesh", Attempt { best: :silver })
  progress.record("kesh", Attempt { words: ["DRUM"], best: each(none, some(Medal.bronze)) })
  expect progress.attempt("kesh") == Attempt { words: ["DRUM"], best: :silver }
  progress.record("kesh", Attempt { best: :gold })
  expect progress.attempt("kesh").best == Medal.gold and progress.attempt("spear").best is none
}

test "the player's own words are saved, and a friend's never replace them or win a medal" {
  var progress = Progress()
  progress.save(own_play("XxxX--", "EV-ery"), none)
  progress.save(friends_play("XxxX--", "OT-ter re-CORD"), Medal.gold)
  expect progress.attempts.values() == [Attempt { words: ["EV-ery"] }]
}
