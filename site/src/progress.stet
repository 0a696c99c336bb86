// What's saved from one visit to the next.
import json { Json }
import ./judge { Medal }
import ./piece { Piece }
import ./play { Play }
import ./word { Word, are_marked }

// The words are saved as they're marked, with any that are waiting. `best` outlasts starting over.
pub data Attempt { words: List<Text> = [], is_hinted: Bool = false, best: Medal? = none }

pub spec fn Attempt.is_of(self, play: Play) -> Bool {
  are_marked(@words, play.whole.words) and @is_hinted == play.is_hinted
}

// Pieces are saved under their keys. Only the methods here can change what's saved.
pub type Progress {
  pub readonly current: Text = "",
  pub readonly attempts: Map<Text, Attempt> = Map(),
}
  // A medal is never lost, or replaced by a lesser one.
  claim every method {
    every key, earlier in old @attempts { is_as_good(@attempt(key).best, earlier.best) }
  }
  // Nor is a homemade routine, which is saved only as its key, even while it has no words.
  claim every method {
    every key, _ in old @attempts { @attempts.has(key) }
  }

// Older saves may have `nudges`, a counter that only made other tabs read the progress again. They
// now hear of a taught word by themselves, so it's skipped.
pub Progress is Json { removed = ["nudges"] }

spec fn is_as_good(medal: Medal?, other: Medal?) -> Bool {
  match other {
    none => true
    some(:bronze) => medal is not none
    some(:silver) => medal is some(:silver | :gold)
    some(:gold) => medal is some(:gold)
  }
}

pub fn Progress.new() -> Progress { Progress {} }

pub fn Progress.attempt(self, key: Str) -> Attempt { @attempts.get(key) else Attempt {} }

pub fn Progress.best_medal(self, piece: Piece) -> Medal? { @attempt(piece.key()).best }

pub fn Progress.homemade_pieces(self) -> List<Piece> {
  @attempts.keys().filter_map(Piece.from_key).filter(piece => piece is :homemade(_))
}

// How many dances have this word, whether it's on their sheets or waiting.
pub fn Progress.dances_with(self, word: Word) -> Size {
  @attempts.count((_, attempt) => attempt.words.has(word.marked()))
}

pub fn Progress.visit(edit self, key: Str) {
  claim @current == key and @attempts.has(key)
  claim every any_key: Text { @attempt(any_key) == (old self).attempt(any_key) }

  @current = key
  if not @attempts.has(key) { @attempts[key] = Attempt {} }
}

// Saves the words of a play, and the medal that they've won if it's the best so far.
pub fn Progress.save(edit self, play: Play, medal: Medal?) {
  // A friend's dance changes none of the player's words or medals.
  claim if play.is_watching { identical(self, old self) }

  spec key = play.piece.key()
  claim play.is_watching or (@attempt(key).is_of(play) and is_as_good(@attempt(key).best, medal))
  claim @attempt(key).best == medal or @attempt(key).best == (old self).attempt(key).best
  claim every other: Text { other == key or @attempt(other) == (old self).attempt(other) }
  claim @current == old @current

  if play.is_watching { return }
  attempt = Attempt { words: play.whole.marked_words(), is_hinted: play.is_hinted, best: medal }
  @record(play.piece.key(), attempt)
}

fn Progress.record(edit self, key: Str, attempt: Attempt) {
  earlier = @attempt(key).best
  best = if rank(attempt.best) > rank(earlier) { attempt.best } else { earlier }
  @attempts[key] = Attempt { ..attempt, best }
}

fn rank(medal: Medal?) -> Int { Int(medal else return -1) }
