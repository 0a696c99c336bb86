import ./chain { Chain }
import ./dances { Dance }
import ./lexicon { lexicon_of }
import ./solver { Solver }
import ./word { word }
import ./word_list

fn medal_for(words: Str, par: Int, is_hinted: Bool) -> Medal {
  verdict(words.words().list().map(word), par, is_hinted, lexicon_of("", "RUTH HAH")).medal()
}

expect par_for(3, 2) == 4 and par_for(11, 8) == 15 and par_for(2, 1) == 3

test "gold takes all three of the judge's marks, and silver takes two" {
  expect medal_for("DRUM MOON", 2, false) == :gold
  expect medal_for("DRUM MOON", 1, false) == :silver
  expect medal_for("DRUM MOON", 2, true) == :silver
  expect medal_for("NOON NOON", 2, false) == :silver
  expect medal_for("NOON NOON", 1, false) == :bronze
  expect medal_for("NOON NOON", 1, true) == :bronze
}

test "a taught word turns gold to silver, and changes no other medal" {
  expect medal_for("DOOR RUTH", 2, false) == :silver
  expect medal_for("RUTH HAH", 2, false) == :silver
  expect medal_for("DOOR RUTH", 1, false) == :silver
  expect medal_for("DOOR RUTH", 2, true) == :silver
  expect medal_for("DOOR RUTH", 1, true) == :bronze
  expect medal_for("HAH HAH", 1, false) == :bronze
}

test "a word that's said in its other way is still a repeat" {
  expect medal_for("REC-ord DOOR re-CORD", 3, false) == :silver
}

test "every dance can win gold" {
  routine = each(Dance.all).routine()
  var unused = word_list.load(), chain = Chain(routine.stresses())
  fewest = Solver(unused, chain.steps).finish(chain)?.size else panic("it can't be filled")
  while not chain.is_complete() {
    ending = Solver(unused, chain.steps).finish(chain) else panic("it needs a repeat")
    chain.add(ending[0])
    unused.retain(other => other.spelling != ending[0].spelling)
  }

  expect verdict(chain.words, par_for(fewest, routine.bars), false, lexicon_of("")).medal() == :gold
}
