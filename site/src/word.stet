// A word, as it's spoken. One that can be said in two ways is two Words with the same spelling.

pub type Stress = heavy | light

pub type Word {
  pub readonly spelling: Text,
  pub readonly syllables: List<Text>,
  pub readonly stresses: List<Stress>,
}
  claim @spelling.size > 0
  claim @stresses.size == @syllables.size > 0

// Reads a word whose stressed syllables are in capitals, such as "ba-NA-na".
pub fn Word.read(marked: Str) -> Word? {
  var spelling = "", syllables = List<Text>(), stresses = List<Stress>()
  for syllable in marked.split('-') {
    stresses.push(try stress_of(syllable))
    syllables.push(syllable.lower_ascii())
    spelling.add(syllable.lower_ascii())
  }

  if spelling.is_empty() or syllables.is_empty() { return none }
  Word { spelling, syllables, stresses }
}

fn stress_of(syllable: Str) -> Stress? {
  if syllable.is_empty() { return none }
  if syllable.bytes.all(letter => letter is 'A'..='Z') { return Stress.heavy }
  if syllable.bytes.all(letter => letter is 'a'..='z') { return Stress.light }
  none
}

pub fn Word.first_letter(self) -> u8 { @spelling[0] }

pub fn Word.last_letter(self) -> u8 { @spelling[@spelling.size - 1] }

// How many steps the word takes.
pub fn Word.length(self) -> Size { @stresses.size }

// A syllable as the word list writes it, in capitals if it's stressed.
pub fn Word.marked_syllable(self, index: Int) -> Text {
  syllable = @syllables[index]
  if @stresses[index] == :heavy { syllable.upper_ascii() } else { syllable }
}

// The text that `Word.read` reads.
pub fn Word.marked(self) -> Text {
  List.filled_by(@length(), index => @marked_syllable(index)).join("-")
}
