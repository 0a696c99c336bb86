// What a link to a finished dance says, as in "?dance=kesh&words=BUT-ter-fly.YES-ter-day".
import ./lexicon { Lexicon }
import ./piece { Piece }
import ./play { Play }
import ./word { Word, marks }

pub data Link { dance: Text, words: Text }

// Whether the link has just these words, in these pronunciations.
spec fn Link.carries(self, words: [Word]) -> Bool {
  @words.parts('.').size == words.size and @begins_with(words)
}

spec fn Link.begins_with(self, words: [Word]) -> Bool {
  words.size <= @words.parts('.').size
    and (every i, word in words { marks(@words.parts('.')[i], word) })
}

pub fn Link.to(play: Play) -> Link {
  claim result.dance == play.piece.key()
  claim play.chain.words.is_empty() or result.carries(play.chain.words)

  Link { dance: play.piece.key(), words: play.chain.marked_words().join(".") }
}

pub fn Link.query(self) -> Text { "?dance={@dance}&words={@words}" }

// The dance that was sent. It's none if the link doesn't hold a finished one.
pub fn Link.opened(self, built_in: Frozen<List<Word>>) -> Play? {
  claim if result is some(play) { play.is_watching and play.lexicon.built_in == built_in }

  // Even a damaged link shows no dance but the one that it names, and no words but its own.
  claim if result is some(play) {
    Piece.from_key(@dance) == play.piece and @begins_with(play.chain.words)
  }

  claim every sent: Play {
    if sent.lexicon == Lexicon(built_in)
        and sent.chain.is_complete()
        and Piece.from_key(@dance) == sent.piece
        and @carries(sent.chain.words) {
      result?.chain == sent.chain
    }
  }

  marked_words = @words.split('.').list().map(marked => Text(marked))
  Play.watched(Lexicon(built_in), try Piece.from_key(@dance), marked_words)
}
