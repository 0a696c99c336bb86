// Works out whether a routine can still be finished, and in how few words.
//
// What can follow a chain depends only on the step that it has reached and on its last letter. So
// the solver works backward from the last step, and keeps the shortest ending for each such pair.
import ./chain { Chain, is_linked, spoken }
import ./lexicon { Lexicon }
import ./word { Stress, Word }

// Whether these words are all listed, and would make the chain cover every step by the rules.
pub spec fn finishes(words: [Word], chain: Chain, list: [Word]) -> Bool {
  finishes_after(words, chain.words, chain.steps, list)
}

// The same, after any words that have been laid.
spec fn finishes_after(words: [Word], laid: [Word], steps: [Stress], list: [Word]) -> Bool {
  spoken(laid + words) == steps
    and is_linked(laid + words)
    and (every word in words { list.has(word) })
}

spec fn is_dead_end(laid: [Word], steps: [Stress], list: [Word]) -> Bool {
  every words: List<Word> { not finishes_after(words, laid, steps, list) }
}

// The shortest way to the end from one step and letter: its first word's place in the list, and how
// many words it has in all.
data Ending { first: Size, words: Size }

// The endings that begin at one step, by their first letter.
type Row = Map<u8, Ending>

pub type Solver { pub readonly list: List<Word>, pub readonly steps: List<Stress>, rows: List<Row> }
  claim @rows.size == @steps.size
  claim every at in 0..@steps.size { is_right(@rows[at], @list, @steps, @rows, at) }

// No listed word begins a shorter ending than the row has, and every ending in the row is real.
spec fn is_right(row: Row, list: [Word], steps: [Stress], rows: [Row], at: Int) -> Bool {
  (every word in list {
    if words_needed(word, steps, rows, at) is some(count) {
      row.get(word.first_letter()) is some(ending) and ending.words <= count
    }
  })
    and (every letter, ending in row {
      ending.first < list.size
        and list[ending.first].first_letter() == letter
        and words_needed(list[ending.first], steps, rows, at) == ending.words
    })
}

// The fewest words that reach the end if this one is laid at step `at`, counting itself.
fn words_needed(word: Word, steps: [Stress], rows: [Row], at: Size) -> Size? {
  end = at + word.length()
  if end > steps.size or word.stresses != steps[at..end] { return none }
  if end == steps.size { return 1 }
  (try (try rows.get(end)).get(word.last_letter())).words + 1
}

fn row_at(list: [Word], steps: [Stress], rows: [Row], at: Size) -> Row {
  claim is_right(result, list, steps, rows, at)

  var row = Map<u8, Ending>()
  for first, word in list {
    words = words_needed(word, steps, rows, at) else continue
    if row.get(word.first_letter()) is some(best) and best.words <= words { continue }
    row[word.first_letter()] = Ending { first, words }
  }

  row
}

pub fn Solver.new(list: [Word], steps: [Stress]) -> Solver {
  claim result.list == list and result.steps == steps

  var rows = List.filled(steps.size, Map<u8, Ending>())
  for at in reverse 0..steps.size { rows[at] = row_at(list, steps, rows, at) }

  Solver { list, steps, rows }
}

// The shortest ending from this step that starts with this letter, or with any if that's none.
fn Solver.ending(self, at: Size, letter: u8?) -> Ending? {
  if letter is some(needed) { return @rows[at].get(needed) }
  @rows[at].values().min_by(ending => ending.words)
}

// The fewest listed words that finish this chain, or none if no words do.
pub fn Solver.finish(self, chain: Chain) -> List<Word>? {
  require chain.steps == @steps

  // The player is never left to hunt for an ending that doesn't exist.
  claim if result is some(words) { finishes(words, chain, @list) }

  // Nor are they warned off one that does, and none is shorter than the result.
  claim every other: List<Word> {
    if finishes(other, chain, @list) { result is some(words) and words.size <= other.size }
  }

  prove every other: List<Word> {
    if finishes(other, chain, @list) and not chain.is_complete() {
      @ending(chain.covered, chain.next_letter()) is some(best) and best.words <= other.size
    }
  } by {
    if finishes(other, chain, @list) and not chain.is_complete() {
      misses_nothing(self, chain.covered, other)
    }
  }

  if chain.is_complete() { return some([]) }
  shortest = try @ending(chain.covered, chain.next_letter())
  @follow(chain.covered, @list[shortest.first].first_letter())
}

// How many words have to be taken back before the chain can be finished. It's none if the routine
// can't be filled at all.
pub fn Solver.words_astray(self, chain: Chain) -> Size? {
  require chain.steps == @steps

  // Going back that far leaves the dead end.
  claim if result is some(count) {
    count <= chain.words.size
      and not is_dead_end(chain.words[..chain.words.size - count], @steps, @list)
  }

  // And it never costs the player a word that they could have kept.
  claim every kept in 0..=chain.words.size {
    is_dead_end(chain.words[..kept], @steps, @list)
      or (result is some(count) and count <= chain.words.size - kept)
  }

  var shorter = copy chain
  while @finish(shorter) is none {
    invariant shorter.steps == @steps and shorter.words.is_prefix_of(chain.words)
    invariant every kept in shorter.words.size + 1..=chain.words.size {
      is_dead_end(chain.words[..kept], @steps, @list)
    }

    if shorter.words.is_empty() { return none }
    shorter.take_back()
  }

  chain.words.size - shorter.words.size
}

// The ending whose first word is the hint.
pub fn ending_to_hint(chain: Chain, lexicon: Lexicon) -> List<Word>? {
  claim if result is some(words) { finishes(words, chain, lexicon.list) }
  claim every other: List<Word> {
    if finishes(other, chain, lexicon.list) { result is not none }
  }

  // It keeps to built-in words whenever those can finish the dance.
  claim every other: List<Word> {
    if finishes(other, chain, lexicon.built_in) {
      result is some(words) and finishes(words, chain, lexicon.built_in)
    }
  }

  if Solver(lexicon.built_in, chain.steps).finish(chain) is some(words) { return words }
  Solver(lexicon.list, chain.steps).finish(chain)
}

// The words of the ending that the table has for this step and letter.
fn Solver.follow(self, at: Size, letter: u8) -> List<Word> {
  proved require at < @steps.size and @rows[at].has(letter)
  claim spoken(result) == @steps[at..] and is_linked(result)
  claim result.size > 0 and result[0].first_letter() == letter
  claim every word in result { @list.has(word) }
  claim @rows[at].get(letter)?.words == result.size
  claim terminates
  decreases @steps.size - at

  ending = @rows[at].get(letter) else panic("the table has no such ending")
  word = @list[ending.first]
  end = at + word.length()
  if end == @steps.size { return [word] }
  [word] + @follow(end, word.last_letter())
}

// Whatever linked words fill the steps from `at` on, the table has an ending that's no longer.
proof fn misses_nothing(solver: Solver, at: Size, words: [Word]) {
  require at < solver.steps.size and spoken(words) == solver.steps[at..] and is_linked(words)
  require every word in words { solver.list.has(word) }
  claim words.size > 0
  claim solver.rows[at].get(words[0].first_letter()) is some(best) and best.words <= words.size
  decreases words.size

  prove spoken(words) == words[0].stresses + spoken(words[1..])

  end = at + words[0].length()
  if end < solver.steps.size { misses_nothing(solver, end, words[1..]) }
}
