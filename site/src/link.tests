import ./dances { Dance }
import ./play { short_list }
import ./progress { Attempt }
import ./routine { jig }
import ./solver { Solver }
import ./word_list

test "a link carries each of the dances" {
  list = Frozen.of(word_list.load())
  var sent = Play.resumed(Lexicon(list), :listed(each(Dance.all)), Attempt {})
  expect Link.to(sent).opened(list) is none
  ending = Solver(list, sent.sheet.steps).finish(sent.sheet) else panic("it can't be filled")
  for word in ending { _ = sent.lay(word) }
  seen = Link.to(sent).opened(list)
  expect seen?.piece == sent.piece and seen?.sheet == sent.sheet
}

test "a link gives each taught word that's laid once, and no other" {
  lexicon = short_list(taught: "BREN-dan HAH RUTH door")
  attempt = Attempt { words: ["DOOR", "RUTH", "HAH", "HAH"] }
  sent = Play.resumed(lexicon, :homemade(jig("XXXX--")), attempt)
  expect Link.to(sent).query() == "?dance=jig.XXXX--&taught=HAH.RUTH&words=DOOR.RUTH.HAH.HAH"
  expect Link.to(sent).opened(lexicon.built_in)?.sheet == sent.sheet
}
