// What's written under each step of the sheet.
import ./chain { Chain }
import ./lexicon { Lexicon }
import ./word { Word }

// A syllable has been laid, or else it's only being tried on, and matches its step or clashes.
pub type Standing = laid | matching | clashing

pub data Syllable {
  text: Text,
  standing: Standing,
  word: Size,
  is_first: Bool,
  is_last: Bool,
  is_taught: Bool,
}

// The syllables under the first steps: the chain's, and then as many of `trial`'s as there's room
// for.
pub fn syllables(chain: Chain, trial: Word?, lexicon: Lexicon) -> List<Syllable> {
  var words = copy chain.words
  if trial is some(word) { words.push(word) }

  var found = List<Syllable>()
  for number, word in words {
    for index in 0..word.length() {
      if found.size == chain.steps.size { return found }
      standing = if number < chain.words.size { Standing.laid } else { tried(chain, word, index) }
      found.push(Syllable {
        text: word.marked_syllable(index),
        standing,
        word: number,
        is_first: index == 0,
        is_last: index == word.length() - 1,
        is_taught: lexicon.is_taught(word),
      })
    }
  }

  found
}

// A wrong letter shows on the word's first syllable, and an overhang on the last that has a step.
fn tried(chain: Chain, word: Word, index: Size) -> Standing {
  has_wrong_letter = index == 0 and chain.refusal(word) is some(:wrong_letter(_))
  overhangs = index == chain.steps_left() - 1 and word.length() > chain.steps_left()
  has_wrong_stress = word.stresses[index] != chain.steps[chain.covered + index]
  if has_wrong_letter or overhangs or has_wrong_stress { :clashing } else { :matching }
}
