// The rules of the game: which word may come next, and a chain of words that keeps to them.
import ./word { Stress, Word, are_marked, begins_with }

// Why a word can't come next.
pub type Refusal =
  | wrong_letter(needed: u8)
  | too_long(steps_left: Size)
  | clash(syllable: Size)
  | unlisted

// The stresses that are heard when these words are said one after another.
pub spec fn spoken(words: [Word]) -> [Stress] { words.flat_map(word => word.stresses) }

// Whether each word starts with the last letter of the word before it.
pub spec fn is_linked(words: [Word]) -> Bool {
  every i in 1..words.size {
    words[i].spelling.bytes.first() == words[i - 1].spelling.bytes.last()
  }
}

// The two rules together: the words are linked, and their syllables match the first steps, one
// each.
pub spec fn is_chain(words: [Word], steps: [Stress]) -> Bool {
  is_linked(words)
    and spoken(words).size <= steps.size
    and spoken(words) == steps[..spoken(words).size]
}

// The words that have been laid on a routine's steps, of which they cover the first `covered`.
pub type Chain {
  pub readonly steps: List<Stress>,
  pub readonly words: List<Word>,
  pub readonly covered: Size,
}
  claim is_chain(@words, @steps)
  claim @covered == spoken(@words).size

pub fn Chain.new(steps: [Stress]) -> Chain {
  claim result.steps == steps and result.words.is_empty()

  Chain { steps, words: [], covered: 0 }
}

pub fn Chain.steps_left(self) -> Size { @steps.size - @covered }

pub fn Chain.is_complete(self) -> Bool {
  claim result == (spoken(@words) == @steps)

  @covered == @steps.size
}

// Whether all of its words are listed.
pub spec fn Chain.is_from(self, list: [Word]) -> Bool {
  every word in @words { list.has(word) }
}

// Whether it has all of the other chain's words before the first that isn't listed, and no more.
pub spec fn Chain.is_listed_start_of(self, whole: Chain, list: [Word]) -> Bool {
  @steps == whole.steps
    and @is_from(list)
    and @words.is_prefix_of(whole.words)
    and (@words.size == whole.words.size or not list.has(whole.words[@words.size]))
}

pub fn Chain.listed_start(self, list: [Word]) -> Chain {
  claim result.is_listed_start_of(self, list)

  count = @words.find_where(word => not list.has(word)) else return self
  var start = copy self
  while start.words.size > count { start.take_back() }
  start
}

// Its words as they're saved, or written in a link.
pub fn Chain.marked_words(self) -> List<Text> {
  claim are_marked(result, @words)
  claim every marked in result { not marked.bytes.has('.') }

  @words.map(word => word.marked())
}

// The letter that the next word has to start with. The first word may start with any.
pub fn Chain.next_letter(self) -> u8? { @words.last()?.last_letter() }

pub fn Chain.refusal(self, word: Word) -> Refusal? {
  claim (result is none) == is_chain(@words + [word], @steps)

  if @next_letter() is some(needed) and word.first_letter() != needed {
    return Refusal.wrong_letter(needed)
  }

  if word.length() > @steps_left() { return Refusal.too_long(@steps_left()) }
  for syllable, stress in word.stresses {
    if stress != @steps[@covered + syllable] { return Refusal.clash(syllable) }
  }

  none
}

pub fn Chain.accepts(self, word: Word) -> Bool { @refusal(word) is none }

pub fn Chain.add(edit self, word: Word) {
  claim succeeds == is_chain(old @words + [word], @steps)
  claim if fails { identical(self, old self) } else { @words == old @words + [word] }
  claim @steps == old @steps

  if @refusal(word) is some(refusal) { fail refusal }
  @words.push(word)
  @covered += word.length()
}

// Takes back the last word, if there is one.
pub fn Chain.take_back(edit self) {
  claim @words == (old @words)[..max(old @words.size - 1, 0)]
  claim @steps == old @steps

  last = @words.pop() else return
  @covered -= last.length()
}

// Lays marked words again by the rules, as far as they go. They may have been written by hand, and
// needn't be listed.
pub fn replay(marked_words: [Text], steps: [Stress]) -> Chain {
  claim result.steps == steps
  claim begins_with(marked_words, result.words)

  // No word is dropped unless it, or one before it, is badly marked or against the rules.
  claim every good: Chain {
    if good.steps == steps and begins_with(marked_words, good.words) {
      good.words.is_prefix_of(result.words)
    }
  }

  // So a chain comes back just as it was written down, in the same pronunciations.
  claim every good: Chain {
    if good.steps == steps and are_marked(marked_words, good.words) { result == good }
  }

  var chain = Chain(steps)
  for count, marked in marked_words {
    invariant chain.words.size == count
    invariant every good: Chain {
      if begins_with(marked_words, good.words) {
        every i in 0..min(count, good.words.size) { chain.words[i] == good.words[i] }
      }
    }

    word = Word.read(marked) else break
    prove every good: Chain {
      if good.steps == steps and begins_with(marked_words, good.words) and count < good.words.size {
        is_chain(chain.words + [word], steps)
      }
    } by {
      start_is_chain(good, count + 1)
    }

    chain.add(word) catch _ { break }
  }

  chain
}

// A chain's first words keep the rules by themselves.
proof fn start_is_chain(chain: Chain, count: Int) {
  require 0 <= count <= chain.words.size
  claim is_chain(chain.words[..count], chain.steps)
}
