import ./chain { chain_of }
import ./word { Stress, word }
import ./word_list

const listed = "AP-ple DOOR RAIN REC-ord re-CORD re-CORD-er rhi-NOC-er-os"

fn found(search: Search, chain: Chain) -> Text {
  search.results(listed.words().list().map(word), chain).map(it => it.marked()).join(" ")
}

test "the first word is browsed by any letter, and the rest by the last word's" {
  expect found(Search {}, chain_of("XxXx")) == "AP-ple"
  expect found(Search { opening_letter: 'd' }, chain_of("XxXx")) == "DOOR"
  expect found(Search {}, chain_of("XxXx", "DOOR"))
    == "RAIN REC-ord re-CORD re-CORD-er rhi-NOC-er-os"
}

test "the filters narrow the list by length and by fit" {
  chain = chain_of("XxXx", "DOOR")
  expect found(Search { length: :one }, chain) == "RAIN"
  expect found(Search { length: :two }, chain) == "REC-ord re-CORD"
  expect found(Search { length: :three }, chain) == "re-CORD-er"
  expect found(Search { length: :longer }, chain) == "rhi-NOC-er-os"
  expect found(Search { only_fitting: true }, chain) == "re-CORD re-CORD-er"
}

test "typing ignores the filters, and puts the pronunciation that fits first" {
  search = Search { typed: " Re-cord", length: :one, only_fitting: true }
  expect found(search, chain_of("XxXx", "DOOR")) == "re-CORD REC-ord re-CORD-er"
  expect found(search, chain_of("XXxx", "DOOR")) == "REC-ord re-CORD re-CORD-er"
}

test "any listed word that fits comes first, if it's typed as it's marked" {
  set_time_limit(2m)
  list = word_list.load()

  // These steps leave room for a longer pronunciation, or a longer word.
  spare_steps: List<Stress> = [each(Stress.all), :light]
  for wanted in list {
    chain = Chain(wanted.stresses + spare_steps)
    expect Search { typed: wanted.marked() }.results(list, chain).first() == wanted
  }
}
