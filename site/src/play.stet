// A piece with the words that are on it, and every move that can change them.
import ./chain { Chain, Refusal, is_chain }
import ./lexicon { Lexicon, can_be_taught }
import ./piece { Piece }
import ./progress { Attempt }
import ./word { Word, are_marked, begins_with }

// What Start over took, with any words that were waiting.
pub data Erased { whole: Chain, is_hinted: Bool }

pub type Play {
  // For someone else's dance, the taught words in this are theirs.
  pub readonly lexicon: Lexicon,
  pub readonly piece: Piece,
  // All the words that have been laid and not given up, even if some are no longer listed.
  pub readonly whole: Chain,
  // Those that are on the sheet. The rest are waiting.
  pub readonly sheet: Chain,
  pub readonly is_hinted: Bool,
  // The words are someone else's, and came by a link.
  pub readonly is_watching: Bool,
  // This is here for as long as Undo is offered.
  pub readonly erased: Erased? = none,
}
  // The sheet has only listed words, and stops before the first that isn't.
  claim @sheet.is_listed_start_of(@whole, @lexicon.list)
  claim @sheet.steps == @piece.routine().stresses()
  claim if @is_watching { @sheet.is_complete() }
  claim if @erased is some(erased) { erased.whole.steps == @sheet.steps }
  // Undo is never offered where it would replace a word, or wipe out a hint.
  claim @erased is none or (@whole.words.is_empty() and not @is_hinted and not @is_watching)
  // Only laying, taking back and starting over give up a word.
  claim every method except [lay, take_back, start_over] {
    (old @whole.words).is_prefix_of(@whole.words)
  }
  // No move changes a friend's words, or makes them the player's own.
  claim every method {
    if old @is_watching { identical(self, old self) }
  }
  claim every method {
    @is_watching == old @is_watching and @piece == old @piece and @lexicon == old @lexicon
  }

// The player's own words, as they were left.
pub fn Play.resumed(lexicon: Lexicon, piece: Piece, attempt: Attempt) -> Play {
  claim result.lexicon == lexicon and result.piece == piece
  claim begins_with(attempt.words, result.whole.words)
  claim result.is_hinted == attempt.is_hinted and not result.is_watching
  claim result.erased is none
  claim every earlier: Play {
    if earlier.piece == piece and attempt.is_of(earlier) {
      result.whole == earlier.whole
        and (if earlier.whole.is_from(lexicon.list) { result.sheet == earlier.whole })
    }
  }

  whole = chain.replay(attempt.words, piece.routine().stresses())
  sheet = whole.listed_start(lexicon.list)
  Play { lexicon, piece, whole, sheet, is_hinted: attempt.is_hinted, is_watching: false }
}

// Someone else's words. It's none if they don't finish the piece by the rules.
pub fn Play.watched(lexicon: Lexicon, piece: Piece, marked_words: [Text]) -> Play? {
  claim if result is some(play) {
    play.lexicon == lexicon and play.piece == piece and play.is_watching
  }

  claim if result is some(play) { begins_with(marked_words, play.sheet.words) }

  claim every sent: Play {
    if sent.sheet.is_from(lexicon.list)
        and sent.piece == piece
        and sent.sheet.is_complete()
        and are_marked(marked_words, sent.sheet.words) {
      result?.sheet == sent.sheet
    }
  }

  sheet = chain.replay(marked_words, piece.routine().stresses()).listed_start(lexicon.list)
  if not sheet.is_complete() { return none }
  Play { lexicon, piece, whole: sheet, sheet, is_hinted: false, is_watching: true }
}

// The same play, after the player's taught words have changed. The sheet stops before the first
// word that's now missing, and any that waited before it come back.
pub fn Play.relisted(self, lexicon: Lexicon) -> Play {
  claim if @is_watching { result == self } else { result.lexicon == lexicon }
  claim result.piece == @piece and result.is_watching == @is_watching
  claim result.whole == @whole and result.is_hinted == @is_hinted and result.erased == @erased

  // Teaching takes no word off the sheet, and adds none unless some were waiting.
  claim if lexicon.built_in == @lexicon.built_in and @lexicon.taught.is_prefix_of(lexicon.taught) {
    @sheet.words.is_prefix_of(result.sheet.words) and (@sheet != @whole or result.sheet == @sheet)
  }

  if @is_watching { return self }
  Play { ..self, lexicon, sheet: @whole.listed_start(lexicon.list) }
}

// Removing and teaching never cost a dance its words. Whatever was listed in between, the dance and
// its Undo are just as they were once the same words are listed again.
pub proof fn relisting_costs_no_words(play: Play, meanwhile: Lexicon) {
  claim play.relisted(meanwhile).relisted(play.lexicon) == play
}

// The taught pronunciations that are laid, once each.
pub fn Play.taught_words(self) -> List<Word> {
  claim every word: Word {
    result.has(word) == (@sheet.words.has(word) and @lexicon.taught.has(word))
  }

  claim can_be_taught(result, @lexicon.built_in)

  @lexicon.taught.filter(word => @sheet.words.has(word))
}

// The first word that's no longer listed, and those after it.
pub fn Play.waiting(self) -> List<Word> {
  claim @sheet.words + result == @whole.words

  @whole.words[@sheet.words.size..]
}

// Whether there's nothing for Start over to take.
pub fn Play.is_blank(self) -> Bool { @whole.words.is_empty() and not @is_hinted }

// Whether this pronunciation is listed, and keeps the rules if it comes next.
spec fn Play.allows(self, way: Word) -> Bool {
  @lexicon.list.has(way) and is_chain(@sheet.words + [way], @sheet.steps)
}

// Lays a word on the next steps, and returns the pronunciation that was used.
pub fn Play.lay(edit self, picked: Word) -> Word {
  // Any listed pronunciation will do, and the one that was picked comes first.
  claim succeeds
    == (any way in old @lexicon.list { way.spelling == picked.spelling and (old self).allows(way) })
  claim if succeeds {
    result.spelling == picked.spelling and (old self).allows(result)
  }

  claim if succeeds and (old self).allows(picked) { result == picked }
  claim if fails { identical(self, old self) } else { @sheet.words == old @sheet.words + [result] }
  claim fails or @whole == @sheet
  claim @is_hinted == old @is_hinted

  fitting = @lexicon.list.filter(way => way.spelling == picked.spelling and @sheet.accepts(way))
  if fitting.is_empty() { fail @sheet.refusal(picked) else Refusal.unlisted }
  word = if fitting.has(picked) { picked } else { fitting[0] }
  @sheet.add(word)
  @whole = @sheet
  @erased = none
  word
}

pub fn Play.take_back(edit self, count: Size) {
  claim @is_watching or @sheet.words == (old @sheet.words)[..max(old @sheet.words.size - count, 0)]
  claim @is_watching or @whole == @sheet
  claim @is_hinted == old @is_hinted and @erased == old @erased

  if @is_watching { return }
  for _ in 0..count { @sheet.take_back() }
  @whole = @sheet
}

pub fn Play.count_hint(edit self) {
  claim @is_watching or @is_hinted
  claim @sheet == old @sheet and @whole == old @whole

  if @is_watching { return }
  @is_hinted = true
  @erased = none
}

pub fn Play.start_over(edit self) {
  claim @is_watching or (@whole.words.is_empty() and not @is_hinted)
  claim if @is_watching or (old @whole.words.is_empty() and not old @is_hinted) {
    identical(self, old self)
  } else {
    @erased == Erased { whole: old @whole, is_hinted: old @is_hinted }
  }

  if @is_watching or @is_blank() { return }
  @erased = Erased { whole: @whole, is_hinted: @is_hinted }
  @whole = Chain(@whole.steps)
  @sheet = @whole
  @is_hinted = false
}

// Brings back what Start over took, if that's still offered.
pub fn Play.undo(edit self) {
  claim if old @erased is some(erased) {
    @whole == erased.whole and @is_hinted == erased.is_hinted and @erased is none
  } else {
    identical(self, old self)
  }

  erased = @erased.take() else return
  @whole = erased.whole
  @sheet = @whole.listed_start(@lexicon.list)
  @is_hinted = erased.is_hinted
}
