// The words that this player has taught, which are saved and shared by their tabs.
import json { Json }
import storage
import ./advice
import ./game
import ./lexicon { Lexicon }
import ./unreadable
import ./word { Word }

// The words are saved as they're marked, in the order that they were taught.
data Taught { words: List<Text>, times_set_aside: Int = 0 }
Taught is Json

live saved = storage.slot(
  "taught",
  Taught { words: [] },
  from_text: read,
  on.outside_change: game.relist(@mine),
)

live warning = unreadable.warning(@saved, advice.taught_lost, advice.taught_gone_back)
pub live mine: Lexicon = lexicon_from(game.built_in, @saved.value)

// Words that couldn't have been taught are as unreadable as broken JSON.
fn read(text: Str) -> Taught? {
  taught = try json.try_decode<Taught>(text)
  _ = try Lexicon.read(game.built_in, taught.words)
  taught
}

fn lexicon_from(built_in: Frozen<List<Word>>, taught: Taught) -> Lexicon {
  Lexicon.read(built_in, taught.words) else panic("the slot holds only words that can be taught")
}

pub fn add(word: Word) { revise(it => it.teach(word)) }

pub fn remove(word: Word) { revise(it => it.remove(word)) }

// The change is made to the newest words, so it undoes nothing that another tab has done.
fn revise<E>(change: pure fn(edit Lexicon) fails E) fails E {
  set_aside_unreadable()
  built_in = game.built_in
  @saved.change(it => {
    var lexicon = lexicon_from(built_in, it)
    change(edit lexicon)
    it.words = lexicon.marked_words()
  })

  game.relist(@mine)
}

// Takes up any words that this tab hasn't yet heard of.
pub fn read_again() { @saved.read_again() }

pub fn warn_if_unreadable() { @warning.check() }

// A save is what sets unreadable text aside, and it puts back any words that this tab had. The slot
// only saves a value that has changed, which is what the count is for.
pub fn set_aside_unreadable() {
  @warning.check()
  if @saved.is_unreadable { @saved.change(it => it.times_set_aside += 1) }
}
