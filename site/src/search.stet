// Which of the listed words the player is looking at.
import ./chain { Chain }
import ./lexicon { Lexicon }
import ./typing
import ./word { Word }

pub table Length | label: Str {
  any_length     | "Any"
  one            | "1"
  two            | "2"
  three          | "3"
  longer         | "4+"
}

table has_length(length: Length, syllables: Size) -> Bool {
  :any_length | _   => true
  :one        | 1   => true
  :two        | 2   => true
  :three      | 3   => true
  :longer     | 4.. => true
  _           | _   => false
}

pub data Search {
  typed: Text = "",
  // The word that a hint typed, in the pronunciation that leads on.
  hinted: Word? = none,
  // The letter to browse for the first word, which may start with any.
  opening_letter: u8 = 'a',
  length: Length = :any_length,
  only_fitting: Bool = false,
}

pub fn Search.spelling(self) -> Text { typing.syllables(@typed).join("") }

// Whether what has been typed is divided into just this word's syllables.
fn Search.divides_like(self, word: Word) -> Bool { typing.syllables(@typed) == word.syllables }

pub fn Search.letter(self, chain: Chain) -> u8 { chain.next_letter() else @opening_letter }

// Typing looks through the whole list, so that a filter never makes a listed word seem missing.
pub fn Search.results(self, lexicon: Lexicon, chain: Chain) -> List<Word> {
  spelling = @spelling()
  if spelling.is_empty() {
    return lexicon.list.filter(word => @shows(word, chain)).sorted_by(word => word.spelling[..])
  }

  // A word that's typed whole comes first, for Enter to take, said in a way that fits if any does.
  lexicon.list
    .filter(word => word.spelling.starts_with(spelling))
    .sorted_by(
      word => (word.spelling[..], not chain.accepts(word), Int(@preference(word, lexicon)))
    )
}

// If both pronunciations fit, the one that comes earlier here is laid. The syllables that were
// typed choose between them, but typing that isn't divided never chooses a taught one over a
// built-in one.
type Preference =
  | hinted
  | divided_as_typed
  | built_in_undivided
  | built_in
  | taught_undivided
  | taught

fn Search.preference(self, word: Word, lexicon: Lexicon) -> Preference {
  if @hinted == word and @typed == word.marked() { return :hinted }
  is_as_typed = @divides_like(word)
  if is_as_typed and word.length() > 1 { return :divided_as_typed }
  if lexicon.is_taught(word) {
    if is_as_typed { :taught_undivided } else { :taught }
  } else {
    if is_as_typed { :built_in_undivided } else { :built_in }
  }
}

fn Search.shows(self, word: Word, chain: Chain) -> Bool {
  word.first_letter() == @letter(chain)
    and has_length(@length, word.length())
    and (chain.accepts(word) or not @only_fitting)
}
