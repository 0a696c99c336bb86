import ./helpers { texts }
import ./lexicon { lexicon_of }
import ./routine { jig }
import ./word { word }

pub fn short_list(taught: Str = "") -> Lexicon {
  lexicon_of("DOOR EV-er-y EV-ery OT-ter RAB-bit REC-ord re-CORD", taught: taught)
}

pub fn own_play(notation: Str, words: Str = "") -> Play {
  Play.resumed(short_list(), :homemade(jig(notation)), Attempt { words: texts(words) })
}

pub fn friends_play(notation: Str, words: Str) -> Play {
  Play.watched(short_list(), :homemade(jig(notation)), texts(words)) else panic("it isn't finished")
}

test "a word is laid in the pronunciation that fits, whichever was picked" {
  var play = own_play("XxxXxx", "OT-ter")
  expect play.lay(word(each("REC-ord", "re-CORD"))) == word("re-CORD")
  expect play.sheet.marked_words() == ["OT-ter", "re-CORD"]
}

test "where both pronunciations fit, the one that was picked is laid" {
  picked = word(each("EV-er-y", "EV-ery"))
  var play = own_play("XxxXxx")
  expect play.lay(picked) == picked
}

test "a word or a pronunciation that isn't listed is refused, though it would fit" {
  var play = own_play("xXxXxx")
  expect play.lay(word(each("ka-ZOO", "rab-BIT"))) fails :unlisted
  expect play == own_play("xXxXxx")
}

test "taking back more words than there are leaves none, and the hint still counts" {
  var play = own_play("XxxXxx", "OT-ter re-CORD")
  play.count_hint()
  play.take_back(3)
  expect play.sheet.words.is_empty() and play.is_hinted
}

test "no move changes a friend's dance" {
  var play = friends_play("XxxX--", "OT-ter re-CORD")
  play.count_hint()
  play.take_back(1)
  play.start_over()
  play.undo()
  expect play.lay(word("DOOR")) fails :too_long(0)
  expect play == friends_play("XxxX--", "OT-ter re-CORD")
}

test "Undo gives back just what Start over took, however often either is pressed" {
  var play = own_play("XxxXxx", each("", "EV-er-y", "EV-ery", "OT-ter re-CORD"))
  if each(false, true) { play.count_hint() }
  before = copy play
  presses = each(1, 2)
  for _ in 0..presses { play.start_over() }
  expect play.is_blank()
  for _ in 0..presses { play.undo() }
  expect play == before
}

test "a word that's laid ends the offer of Undo, and one that's refused doesn't" {
  var play = own_play("XxxXxx", "OT-ter")
  play.start_over()
  expect play.lay(word("re-CORD")) == word("REC-ord")
  play.take_back(1)
  expect play.erased is none

  play = own_play("XxxXxx", "OT-ter")
  play.start_over()
  expect play.lay(word("YAK")) fails :unlisted
  play.undo()
  expect play.sheet.marked_words() == ["OT-ter"]
}

test "a word can be laid once it's taught, and teaching leaves the words and Undo alone" {
  var play = own_play("XxXxxx", "OT-ter")
  play.start_over()
  play = play.relisted(short_list(taught: "RUTH"))
  play.undo()
  play = play.relisted(short_list(taught: "RUTH eh"))
  expect play.lay(word("RUTH")) == word("RUTH") and play.sheet.marked_words() == ["OT-ter", "RUTH"]
}

test "if a taught word is lost, the sheet stops before it, and so does Undo" {
  var play = own_play("XxXxxx", "OT-ter").relisted(short_list(taught: "RUTH"))
  _ = play.lay(word("RUTH"))
  cut_short = play.relisted(short_list())
  expect cut_short.sheet.marked_words() == ["OT-ter"] and cut_short.waiting() == [word("RUTH")]
  play.start_over()
  play = play.relisted(short_list())
  play.undo()
  expect play == cut_short
}
