// The dance that's open, and all that follows from its words.
import ./chain { Chain }
import ./judge
import ./lexicon { Lexicon }
import ./piece { Piece }
import ./play { Play }
import ./player
import ./progress { Attempt }
import ./remarks
import ./solver { Solver }
import ./word { Word }
import ./word_list

pub const first_piece = Piece.listed(:kesh)
pub live built_in = Frozen.of(word_list.load())

// This blank one is never drawn, since the page begins by opening a saved dance or a link.
pub var play = Play.resumed(Lexicon(@built_in), first_piece, Attempt {})
pub live piece = @play.piece
pub live routine = @piece.routine()
pub live sheet = @play.sheet
pub live is_watching = @play.is_watching

// In a friend's dance, this has their taught words and not the player's.
pub live list = @play.lexicon.list
live solver = Solver(@list, @routine.stresses())

// The fewest words that would finish the sheet. It's none at a dead end.
pub live ending = @solver.finish(@sheet)
pub live words_astray = @solver.words_astray(@sheet)

live par_list = word_list.for_par()

// A routine that can't be filled has no par.
pub live par = Solver(@par_list, @routine.stresses())
  .finish(Chain(@routine.stresses()))
  .map(words => judge.par_for(words.size, @routine.bars))

pub live verdict = if @sheet.is_complete() {
  @par.map(most => judge.verdict(@sheet.words, most, @play.is_hinted, @play.lexicon))
} else {
  none
}

// Whether this is a listed word that can come next, and the dance can be finished from there.
pub fn leads_on(word: Word) -> Bool {
  var longer = copy @sheet
  longer.add(word) catch _ { return false }
  @list.has(word) and @solver.finish(longer) is not none
}

// Makes one of the moves in play.stet.
pub fn change<R: Owned, E>(move: fn(edit Play) -> R fails E) -> R fails E { move(edit @play) }

// What was being danced, or said, was about the words that were there before.
pub fn replace_play(play: Play) {
  player.stop()
  @play = play
  remarks.clear()
}

// Takes up a change to the player's taught words.
pub fn relist(lexicon: Lexicon) {
  relisted = @play.relisted(lexicon)
  if relisted.sheet != @sheet { return replace_play(relisted) }
  @play = relisted
  remarks.relist(lexicon.list)
}
