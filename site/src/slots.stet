// What's written under each step of the sheet.
import ./chain { Chain }
import ./word { Word }

// A syllable has been laid, or else it's only being tried on, and matches its step or clashes.
pub type Standing = laid | matching | clashing

pub data Syllable { text: Text, standing: Standing, word: Size, is_first: Bool, is_last: Bool }

// The syllables under the first steps: the chain's, and then as many of `trial`'s as there's room
// for.
pub fn syllables(chain: Chain, trial: Word?) -> List<Syllable> {
  var words = copy chain.words
  if trial is some(word) { words.push(word) }

  var found = List<Syllable>()
  for number, word in words {
    for index, stress in word.stresses {
      step = chain.steps.get(found.size) else return found
      standing: Standing = if number < chain.words.size {
        :laid
      } else if stress == step {
        :matching
      } else {
        :clashing
      }

      found.push(Syllable {
        text: word.marked_syllable(index),
        standing,
        word: number,
        is_first: index == 0,
        is_last: index == word.length() - 1,
      })
    }
  }

  found
}
