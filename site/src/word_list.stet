// The built-in list of words.
import ./word { Word }

const source: Str = embed "words.txt"

// These were listed after players had begun to win medals.
const latecomers =
  "fif-TEEN home-MADE ITS nine-TEEN north-EAST north-WEST PER six-TEEN THAN thir-TEEN up-STAIRS"

// Every pronunciation of every word, in alphabetical order.
pub fn load() -> List<Word> {
  var list = List<Word>()
  for line in source.lines() {
    if line.starts_with("#") { continue }
    for entry in line.words() {
      for marked in entry.split('/') {
        list.push(Word.read(marked) else panic("{marked} is badly marked in words.txt"))
      }
    }
  }

  list
}

// The words that par is worked out from. Saved words are judged again whenever they're opened, so
// a latecomer that lowered a routine's par would lower their medal.
pub fn for_par(list: [Word]) -> List<Word> {
  late = latecomers.words().list().filter_map(Word.read)
  list.filter(word => not late.has(word))
}
