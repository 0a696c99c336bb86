// The game that's being played.
import storage
import ./advice
import ./chain { Chain }
import ./judge { Medal }
import ./link { Link }
import ./piece { Piece }
import ./play { Play }
import ./player
import ./progress { Attempt, Progress }
import ./remarks
import ./solver { Solver }
import ./unreadable
import ./vocabulary
import ./word { Word }
import ./word_list

const first_piece = Piece.listed(:kesh)

pub live list = vocabulary.mine.list
pub var play = Play.resumed(vocabulary.mine, first_piece, Attempt {})
pub live piece = @play.piece
pub live routine = @piece.routine()
pub live sheet = @play.sheet
live is_hinted = @play.is_hinted
pub live is_watching = @play.is_watching

live saved = storage.slot("progress", Progress(), on.outside_change: catch_up())
live warning = unreadable.warning(@saved, advice.progress_lost, advice.progress_gone_back)
live solver = Solver(@list, @routine.stresses())

// The fewest words that would finish the sheet. It's none at a dead end.
pub live ending = @solver.finish(@sheet)
pub live words_astray = @solver.words_astray(@sheet)

live par_list = word_list.for_par()

// A routine that can't be filled has no par.
pub live par = Solver(@par_list, @routine.stresses())
  .finish(Chain(@routine.stresses()))
  .map(words => judge.par_for(words.size, @routine.bars))

pub live verdict = if @sheet.is_complete() {
  @par.map(most => judge.verdict(@sheet.words, most, @is_hinted, @play.lexicon))
} else {
  none
}

fn change_progress(change: pure fn(edit Progress)) {
  // If the saved taught words are damaged, the dance may have some that only this tab still knows.
  // This saves those too, or the dance would stop short after a reload.
  vocabulary.set_aside_unreadable()

  // A save sets aside progress that can't be read, so the player is told first.
  @warning.check()
  @saved.change(change)
}

pub fn resume() { open(Piece.from_key(@saved.value.current) else first_piece) }

// Goes to a piece, with whatever words were last left on it.
pub fn open(piece: Piece) {
  key = piece.key()
  replace_play(newest(piece))
  change_progress(it => it.visit(key))
}

// Shows someone else's words. Returns false if the link doesn't hold a finished dance.
pub fn watch(link: Link) -> Bool {
  replace_play(link.opened(vocabulary.built_in) else return false)
  vocabulary.warn_if_unreadable()
  @warning.check()
  true
}

// Takes up what another tab has done to this piece, which the next move here would save over.
fn catch_up() {
  if @is_watching { return }
  latest = newest(@piece)
  if latest != @play { replace_play(latest) }
}

// A piece as it's saved. If that's what is being played, it keeps its offer of Undo.
fn newest(piece: Piece) -> Play {
  // It may have a word that another tab has only just taught.
  vocabulary.read_again()
  stored = Play.resumed(vocabulary.mine, piece, @saved.value.attempt(piece.key()))
  is_same = piece == @piece and stored.whole == @play.whole and stored.is_hinted == @is_hinted
  if is_same and not @is_watching { @play } else { stored }
}

pub fn remove(word: Word) {
  vocabulary.remove(word)
  relist()
}

// Takes up a change to the player's taught words.
pub fn relist() {
  relisted = @play.relisted(vocabulary.mine)
  if relisted.sheet != @sheet { return replace_play(relisted) }
  @play = relisted
  remarks.relist(@list)
}

// Whether this is a listed word that can come next, and the dance can be finished from there.
pub fn leads_on(word: Word) -> Bool {
  var longer = copy @sheet
  longer.add(word) catch _ { return false }
  @list.has(word) and @solver.finish(longer) is not none
}

// Makes a move, which keeps to the claims in play.stet.
pub fn change<R: Owned, E>(move: fn(edit Play) -> R fails E) -> R fails E { move(edit @play) }

fn replace_play(play: Play) {
  player.stop()
  @play = play
  remarks.clear()
}

pub fn save() {
  (played, medal) = (@play, @verdict?.medal())
  change_progress(it => it.save(played, medal))
}

// Takes up any change that this tab hasn't yet heard of.
pub fn read_again() { @saved.read_again() }

pub fn best_medal(piece: Piece) -> Medal? { @saved.value.attempt(piece.key()).best }

pub fn dances_with(word: Word) -> Size {
  @saved.value.attempts.count((_, attempt) => attempt.words.has(word.marked()))
}

pub fn homemade_pieces() -> List<Piece> {
  @saved.value.attempts.keys().filter_map(Piece.from_key).filter(piece => piece is :homemade(_))
}
