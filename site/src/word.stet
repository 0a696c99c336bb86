// A word, as it's spoken. One that can be said in two ways is two Words with the same spelling.
import ./joining

pub type Stress = heavy | light

pub type Word {
  pub readonly spelling: Text,
  pub readonly syllables: List<Text>,
  pub readonly stresses: List<Stress>,
}
  claim @spelling.size > 0
  claim @stresses.size == @syllables.size > 0
  claim @spelling.bytes == @syllables.flat_map(syllable => syllable.bytes)
  claim every syllable in @syllables { is_in_small_letters(syllable) }

spec fn is_in_small_letters(syllable: [u8]) -> Bool {
  syllable.size > 0 and (every letter in syllable { letter is 'a'..='z' })
}

// Whether this text is the word's syllables between hyphens, with just the stressed ones in
// capitals.
pub spec fn marks(text: [u8], word: Word) -> Bool {
  text.parts('-').size == word.syllables.size
    and (every i, part in text.parts('-') {
      marks_syllable(part, word.syllables[i], word.stresses[i])
    })
}

pub spec fn are_marked(texts: [Text], words: [Word]) -> Bool {
  texts.size == words.size and (every i, word in words { marks(texts[i], word) })
}

// Whether the first of these texts mark the words. Anything may come after those.
pub spec fn begins_with(texts: [Text], words: [Word]) -> Bool {
  words.size <= texts.size and are_marked(texts[..words.size], words)
}

spec fn marks_syllable(part: [u8], syllable: [u8], stress: Stress) -> Bool {
  part.size == syllable.size
    and (every i, letter in syllable {
      part[i] == if stress == :heavy { letter.upper_ascii() } else { letter }
    })
}

// Reads a word whose stressed syllables are in capitals, such as "ba-NA-na".
pub fn Word.read(marked: Str) -> Word? {
  claim if result is some(word) { marks(marked, word) }
  claim every word: Word {
    if marks(marked, word) { result == word }
  }

  var spelling = "", syllables = List<Text>(), stresses = List<Stress>()
  for syllable in marked.split('-') {
    stresses.push(try stress_of(syllable))
    syllables.push(syllable.lower_ascii())
    spelling.add(syllable.lower_ascii())
  }

  if spelling.is_empty() or syllables.is_empty() { return none }
  Word { spelling, syllables, stresses }
}

fn stress_of(syllable: Str) -> Stress? {
  if syllable.is_empty() { return none }
  if syllable.bytes.all(letter => letter is 'A'..='Z') { return Stress.heavy }
  if syllable.bytes.all(letter => letter is 'a'..='z') { return Stress.light }
  none
}

pub fn Word.first_letter(self) -> u8 { @spelling[0] }

pub fn Word.last_letter(self) -> u8 { @spelling[@spelling.size - 1] }

// How many steps the word takes.
pub fn Word.length(self) -> Size { @stresses.size }

// A syllable as the word list writes it, in capitals if it's stressed.
pub fn Word.marked_syllable(self, index: Int) -> Text {
  syllable = @syllables[index]
  if @stresses[index] == :heavy { syllable.upper_ascii() } else { syllable }
}

// The text that `Word.read` reads.
pub fn Word.marked(self) -> Text {
  claim marks(result, self)
  claim not result.bytes.has('.')  // A link puts dots between its words.

  parts = List.filled_by(@length(), index => @marked_syllable(index))
  proof joining.splits_back(parts, "-")
  parts.join("-")
}
