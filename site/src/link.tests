import ./dances { Dance }
import ./progress { Attempt }
import ./solver { Solver }
import ./word_list

test "a link carries each of the dances" {
  list = Frozen.of(word_list.load())
  var sent = Play.resumed(Lexicon(list), :listed(each(Dance.all)), Attempt {})
  expect Link.to(sent).opened(list) is none
  ending = Solver(list, sent.chain.steps).finish(sent.chain) else panic("it can't be filled")
  for word in ending { _ = sent.lay(word) }
  seen = Link.to(sent).opened(list)
  expect seen?.piece == sent.piece and seen?.chain == sent.chain
}
