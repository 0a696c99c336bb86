// The words that may be laid: the built-in ones, and those that someone has taught.
import ./word { Word, are_marked }

pub const most_syllables = 6
pub const most_letters = 10
pub const most_taught = 500

// Why a pronunciation can't be taught.
pub type Objection =
  | too_many_syllables
  | long_syllable(index: Size)
  | no_stress
  | same_beats(listed: Word)
  | has_two(first: Word, second: Word)
  | full

pub type Lexicon {
  pub readonly built_in: Frozen<List<Word>>,
  pub readonly taught: List<Word>,
  pub readonly list: Frozen<List<Word>>,
}
  claim @list[..] == @built_in[..] + @taught
  claim can_be_taught(@taught, @built_in)

// The rules of teaching. The counts include the taught word itself.
pub spec fn can_be_taught(taught: [Word], built_in: [Word]) -> Bool {
  taught.size <= 500
    and (every word in taught {
      has_good_shape(word)
        and spelled_like(word, built_in) + spelled_like(word, taught) <= 2
        and beaten_like(word, built_in) + beaten_like(word, taught) <= 1
    })
}

spec fn has_good_shape(word: Word) -> Bool {
  word.syllables.size <= 6
    and (every syllable in word.syllables { syllable.size <= 10 })
    and (word.syllables.size == 1 or word.stresses.has(:heavy))
}

spec fn spelled_like(word: Word, list: [Word]) -> Int {
  list.count(way => way.spelling == word.spelling)
}

spec fn beaten_like(word: Word, list: [Word]) -> Int {
  list.count(way => way.spelling == word.spelling and way.stresses == word.stresses)
}

pub fn Lexicon.new(built_in: Frozen<List<Word>>) -> Lexicon {
  claim result.built_in == built_in and result.taught.is_empty()

  Lexicon { built_in, taught: [], list: built_in }
}

// Teaches marked words, from storage or a link. It's none if any of them couldn't be taught.
pub fn Lexicon.read(built_in: Frozen<List<Word>>, marked_words: [Text]) -> Lexicon? {
  claim if result is some(lexicon) {
    lexicon.built_in == built_in and are_marked(marked_words, lexicon.taught)
  }

  claim every words: List<Word> {
    if are_marked(marked_words, words) and can_be_taught(words, built_in) {
      result?.taught == words
    }
  }

  var taught = List<Word>()
  for count, marked in marked_words {
    invariant every words: List<Word> {
      if are_marked(marked_words, words) { taught == words[..count] }
    }

    word = try Word.read(marked)
    prove every words: List<Word> {
      if are_marked(marked_words, words) and can_be_taught(words, built_in) {
        can_be_taught(taught + [word], built_in)
      }
    } by {
      if are_marked(marked_words, words) and can_be_taught(words, built_in) {
        start_can_be_taught(words, built_in, count + 1)
      }
    }

    if objection_to(word, taught, built_in) is not none { return none }
    taught.push(word)
  }

  Lexicon { built_in, taught, list: Frozen.of(built_in[..] + taught) }
}

pub fn Lexicon.teach(edit self, word: Word) {
  claim succeeds == can_be_taught(old @taught + [word], @built_in)
  claim if fails { identical(self, old self) } else { @taught == old @taught + [word] }
  claim @built_in == old @built_in

  if objection_to(word, @taught, @built_in) is some(objection) { fail objection }
  @taught.push(word)
  @list = Frozen.of(@built_in[..] + @taught)
}

// Takes out one taught pronunciation. Any other word, even a built-in one, changes nothing.
pub fn Lexicon.remove(edit self, word: Word) {
  claim @taught == (old @taught).filter(other => other != word) and @built_in == old @built_in
  claim @list.has(word) == @built_in.has(word)

  // No other pronunciation is lost, even of the same word.
  claim every other: Word { other == word or @list.has(other) == (old @list).has(other) }

  // It frees its place among the 500, and among its word's two, so it can be taught again.
  claim if (old @taught).has(word) { can_be_taught(@taught + [word], @built_in) }

  proof can_be_taught_again(@taught, @built_in, word)
  @taught.retain(other => other != word)
  @list = Frozen.of(@built_in[..] + @taught)
}

// The taught words as they're saved, which `Lexicon.read` reads.
pub fn Lexicon.marked_words(self) -> List<Text> {
  claim are_marked(result, @taught)

  @taught.map(word => word.marked())
}

fn objection_to(word: Word, taught: [Word], built_in: [Word]) -> Objection? {
  proved require can_be_taught(taught, built_in)
  claim (result is none) == can_be_taught(taught + [word], built_in)

  if word.length() > most_syllables { return Objection.too_many_syllables }
  if word.syllables.find_where(syllable => syllable.size > most_letters) is some(index) {
    return Objection.long_syllable(index)
  }

  if word.length() > 1 and not word.stresses.has(:heavy) { return Objection.no_stress }
  ways = ways_of(word, built_in) + ways_of(word, taught)
  if ways.size >= 2 { return Objection.has_two(ways[0], ways[1]) }
  if ways.first() is some(way) and way.stresses == word.stresses {
    return Objection.same_beats(way)
  }

  if taught.size >= most_taught { return Objection.full }
  none
}

fn ways_of(word: Word, list: [Word]) -> List<Word> {
  list.filter(way => way.spelling == word.spelling)
}

pub fn Lexicon.is_taught(self, word: Word) -> Bool {
  // No pronunciation is both taught and built in.
  claim result == (@list.has(word) and not @built_in.has(word))

  @taught.has(word)
}

// The first of some taught words keep the rules by themselves.
proof fn start_can_be_taught(taught: [Word], built_in: [Word], count: Int) {
  require 0 <= count <= taught.size and can_be_taught(taught, built_in)
  claim can_be_taught(taught[..count], built_in)
}

// A word that's removed and taught again keeps the rules as it did before.
proof fn can_be_taught_again(taught: [Word], built_in: [Word], word: Word) {
  require can_be_taught(taught, built_in)
  claim if taught.has(word) { can_be_taught(taught_again(taught, word), built_in) }

  if not taught.has(word) { return }
  prove every like in taught { counts_no_more(taught_again(taught, word), taught, like) } by {
    taught_again_counts_no_more(taught, word, like)
  }
}

spec fn taught_again(taught: [Word], word: Word) -> [Word] {
  taught.filter(other => other != word) + [word]
}

spec fn counts_no_more(words: [Word], others: [Word], like: Word) -> Bool {
  spelled_like(like, words) <= spelled_like(like, others)
    and beaten_like(like, words) <= beaten_like(like, others)
}

proof fn taught_again_counts_no_more(taught: [Word], word: Word, like: Word) {
  require taught.has(word)
  claim counts_no_more(taught_again(taught, word), taught, like)
  decreases taught.size

  if taught[0] != word { taught_again_counts_no_more(taught[1..], word, like) }
}
