// The built-in list of words.
import ./word { Word }

const first_words: Str = embed "words.txt"
const later_words: Str = embed "later_words.txt"

// Every pronunciation of every word, in alphabetical order.
pub fn load() -> List<Word> {
  (words_in(first_words) + words_in(later_words)).sorted_by(word => word.spelling[..])
}

// The words that par is worked out from. Saved words are judged again whenever they're opened, so
// a later word that lowered a routine's par would lower their medal.
pub fn for_par() -> List<Word> { words_in(first_words) }

fn words_in(source: Str) -> List<Word> {
  var list = List<Word>()
  for line in source.lines() {
    if line.starts_with("#") { continue }
    for entry in line.words() {
      for marked in entry.split('/') {
        list.push(Word.read(marked) else panic("{marked} is badly marked in the word list"))
      }
    }
  }

  list
}
