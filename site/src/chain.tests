import ./word { word }

// Steps are written as in a routine, with X for a heavy one and x for a light one.
pub fn chain_of(steps: Str, words: Str = "") -> Chain {
  var chain = Chain(steps.bytes.map(step => if step == 'X' { Stress.heavy } else { Stress.light }))
  for marked in words.words() { chain.add(word(marked)) }
  chain
}

test "each syllable takes one step" {
  var chain = chain_of("XxxXxx", "BUT-ter-fly")
  expect chain.covered == 3 and not chain.is_complete()
  chain.add(word("YES-ter-day"))
  expect chain.covered == 6 and chain.is_complete()
}

test "a word has to start with the last letter of the one before" {
  expect chain_of("XxXx").next_letter() is none
  expect chain_of("XxXx", "AP-ple").refusal(word("LEM-on")) == Refusal.wrong_letter('e')
  expect chain_of("XxXx", "AP-ple").accepts(word("EA-gle"))
}

test "every stress has to match, to the last syllable" {
  expect chain_of("Xxx").refusal(word("ba-NA-na")) == Refusal.clash(0)
  expect chain_of("Xxx").refusal(word("KAN-ga-ROO")) == Refusal.clash(2)
}

test "a word can't run past the last step" {
  expect chain_of("Xx").refusal(word("BUT-ter-fly")) == Refusal.too_long(2)
  expect chain_of("X", "DRUM").refusal(word("MOON")) == Refusal.too_long(0)
}

test "a word may be used again" {
  expect chain_of("XxxXxx", "YES-ter-day YES-ter-day").is_complete()
}

test "taking back a word frees its steps and its letter" {
  var chain = chain_of("XxXxx", "AP-ple EL-e-phant")
  chain.take_back()
  expect chain == chain_of("XxXxx", "AP-ple")
  chain.take_back()
  chain.take_back()
  expect chain == chain_of("XxXxx")
}

test "a replay stops at a word that's badly marked or breaks a rule" {
  saved: List<Text> = ["DRUM", each("Moon", "NET", "MAG-ic"), "MOON"]
  expect replay(saved, chain_of("XXX").steps) == chain_of("XXX", "DRUM")
}

test "a replay goes past a word that isn't listed, and its listed start stops there" {
  whole = replay(["DRUM", "MAT", "TEA"], chain_of("XXX").steps)
  expect whole == chain_of("XXX", "DRUM MAT TEA")
  expect whole.listed_start(["DRUM", "TEA"].map(word)) == chain_of("XXX", "DRUM")
}

test "a replay keeps the pronunciation that was saved, where the other would fit too" {
  chain = chain_of("Xxx", each("", "EV-er-y", "EV-ery"))
  expect replay(chain.marked_words(), chain.steps) == chain
}
