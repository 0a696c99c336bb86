// What's kept from one visit to the next.
import json { Json }
import ./chain { Chain }
import ./judge { Medal }
import ./word { Stress, Word }

// The words are kept as they're marked. `best` outlasts starting over.
pub data Attempt { words: List<Text> = [], is_hinted: Bool = false, best: Medal? = none }

// Pieces are kept by their keys.
pub data Progress { current: Text = "", attempts: Map<Text, Attempt> = Map() }
Progress is Json

pub fn Progress.attempt(self, key: Str) -> Attempt { @attempts.get(key) else Attempt {} }

pub fn Progress.visit(edit self, key: Str) {
  @current = key
  if not @attempts.has(key) { @attempts[key] = Attempt {} }
}

pub fn Progress.record(edit self, key: Str, attempt: Attempt) {
  earlier = @attempt(key).best
  best = if rank(attempt.best) > rank(earlier) { attempt.best } else { earlier }
  @attempts[key] = Attempt { ..attempt, best }
}

fn rank(medal: Medal?) -> Int { Int(medal else return -1) }

// Lays marked words again by the rules, as far as they go. They may have been saved with another
// word list, or written by hand.
pub fn replay(marked_words: [Text], steps: [Stress], list: [Word]) -> Chain {
  claim result.steps == steps
  claim every word in result.words { list.has(word) }

  var chain = Chain(steps)
  for marked in marked_words {
    word = Word.read(marked) else break
    if not list.has(word) { break }
    chain.add(word) catch _ { break }
  }

  chain
}
