// The built-in list of words.
import ./word { Word }

const source: Str = embed "words.txt"

// Every pronunciation of every word, in alphabetical order.
pub fn load() -> List<Word> {
  var list = List<Word>()
  for line in source.lines() {
    if line.starts_with("#") { continue }
    for entry in line.words() {
      for marked in entry.split('/') {
        list.push(Word.read(marked) else panic("{marked} is badly marked in words.txt"))
      }
    }
  }

  list
}
