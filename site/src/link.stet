// What a link to a finished dance says, as in "?dance=kesh&words=BUT-ter-fly.YES-ter-day".
import ./lexicon { Lexicon }
import ./piece { Piece }
import ./play { Play }
import ./word { Word, are_marked, begins_with, marks }

// `taught` gives those of the words that the sender taught, and none of their others.
pub data Link { dance: Text, words: Text, taught: Text = "" }

// Whether this text has just these words between its dots, in these pronunciations.
spec fn lists(text: Str, words: [Word]) -> Bool {
  if text.is_empty() { return words.is_empty() }
  text.parts('.').size == words.size and lists_first(text, words)
}

// The same, but anything may come after them.
spec fn lists_first(text: Str, words: [Word]) -> Bool {
  words.size <= text.parts('.').size
    and (every i, word in words { marks(text.parts('.')[i], word) })
}

pub fn Link.to(play: Play) -> Link {
  claim result.dance == play.piece.key()
  claim lists(result.words, play.sheet.words) and lists(result.taught, play.taught_words())

  Link {
    dance: play.piece.key(),
    words: dotted(play.sheet.words),
    taught: dotted(play.taught_words()),
  }
}

fn dotted(words: [Word]) -> Text {
  claim lists(result, words)

  words.map(word => word.marked()).join(".")
}

fn between_dots(text: Str) -> List<Text> {
  claim every words: List<Word> { lists(text, words) == are_marked(result, words) }
  claim every words: List<Word> {
    if begins_with(result, words) { lists_first(text, words) }
  }

  if text.is_empty() { [] } else { text.split('.').list().map(marked => Text(marked)) }
}

// The words come last, since whatever follows their last step is ignored.
pub fn Link.query(self) -> Text {
  taught = if @taught.is_empty() { "" } else { "&taught={@taught}" }
  "?dance={@dance}{taught}&words={@words}"
}

// The dance that was sent. It's none if the link doesn't hold a finished one. It isn't given the
// visitor's taught words, so those make no difference.
pub fn Link.opened(self, built_in: Frozen<List<Word>>) -> Play? {
  claim if result is some(play) { play.is_watching and play.lexicon.built_in == built_in }

  // Even a damaged link shows no dance but the one that it names, and no words but its own.
  claim if result is some(play) {
    Piece.from_key(@dance) == play.piece
      and lists_first(@words, play.sheet.words)
      and lists(@taught, play.lexicon.taught)
  }

  // A dance arrives as it was sent, with the same words marked as taught.
  claim every sent: Play {
    if sent.lexicon.built_in == built_in
        and sent.sheet.is_complete()
        and Piece.from_key(@dance) == sent.piece
        and lists(@words, sent.sheet.words)
        and lists(@taught, sent.taught_words()) {
      result is some(play)
        and play.sheet == sent.sheet
        and play.lexicon.taught == sent.taught_words()
    }
  }

  lexicon = try Lexicon.read(built_in, between_dots(@taught))
  Play.watched(lexicon, try Piece.from_key(@dance), between_dots(@words))
}
