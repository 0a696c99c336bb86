import ./chain { chain_of }
import ./word { word }

fn finish(listed: Str, steps: Str, words: Str = "") -> Text? {
  chain = chain_of(steps, words)
  solver = Solver(listed.words().list().map(word), chain.steps)
  (try solver.finish(chain)).map(found => found.marked()).join(" ")
}

test "it finds the fewest words, even where the longest word is the wrong start" {
  listed = "BUT-ter-fly YES so ON-ly BEE e-LEC-tric-al"
  expect finish(listed, "XxXxx") == "BEE e-LEC-tric-al"
  expect finish("DRUM MOON NET TEA DOWN-TOWN", "XXX") == "DOWN-TOWN NET"
}

test "a dead end may lie several words ahead" {
  listed = "AP-ple EA-gle EM-ber RAB-bit"
  expect finish(listed, "XxXxXx", "AP-ple EM-ber") == "RAB-bit"
  expect finish(listed, "XxXxXxXx", "AP-ple EM-ber") is none
  expect finish(listed, "XxXxXxXx", "AP-ple") is not none
}

test "either pronunciation may finish a routine" {
  listed = "DOOR REC-ord re-CORD"
  expect finish(listed, "XXx", "DOOR") == "REC-ord"
  expect finish(listed, "XxX", "DOOR") == "re-CORD"
}

test "a finished chain needs nothing, and an empty list finishes nothing else" {
  expect finish("", "X", "DRUM") == ""
  expect finish("", "X") is none
}

// Tries every chain of listed words.
fn fewest_by_search(list: [Word], chain: Chain) -> Int? {
  if chain.is_complete() { return 0 }
  counts = list.filter_map(next => {
    var longer = copy chain
    longer.add(next) catch _ { return none }
    (try fewest_by_search(list, longer)) + 1
  })

  counts.min()
}

type Sound = a | b | c

fn made_up(first: (Sound, Stress), second: (Sound, Stress)?) -> Word {
  var syllables = List<Text>()
  for (sound, stress) in [some(first), second].filter_map(it => it) {
    syllables.push(if stress == :heavy { sound.name.upper_ascii() } else { sound.name })
  }

  word(syllables.join("-"))
}

test "it agrees with a search of every chain" (
  parts: List<((Sound, Stress), (Sound, Stress)?)>,
  steps: List<Stress>,
) {
  list = parts[..min(parts.size, 8)].map(((first, second)) => made_up(first, second))
  var chain = Chain(steps[..min(steps.size, 5)])
  solver = Solver(list, chain.steps)
  loop {
    expect solver.finish(chain)?.size == fewest_by_search(list, chain)
    chain.add(list.first_where(next => chain.accepts(next)) else break)
  }
}

test "it counts the words back to the last one that left a way to finish" {
  list = "AP-ple EA-gle EM-ber RAB-bit".words().list().map(word)
  steps = "XxXxXxXx"
  solver = Solver(list, chain_of(steps).steps)
  expect solver.words_astray(chain_of(steps, "AP-ple")) == 0
  expect solver.words_astray(chain_of(steps, "AP-ple EM-ber")) == 1
  expect solver.words_astray(chain_of(steps, "AP-ple EM-ber RAB-bit")) == 2
  expect Solver(list, chain_of("Xxx").steps).words_astray(chain_of("Xxx", "AP-ple")) is none
}
