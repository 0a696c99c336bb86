// Opens dances and saves them, and follows what other tabs do to the one that's open.
import storage
import ./advice
import ./game
import ./link { Link }
import ./piece { Piece }
import ./play { Play }
import ./progress { Progress }
import ./unreadable
import ./vocabulary

live saved = storage.slot("progress", Progress(), on.outside_change: catch_up())
live warning = unreadable.warning(@saved, advice.progress_lost, advice.progress_gone_back)
pub live progress = @saved.value

pub fn resume() {
  open(Piece.from_key(@progress.current) else game.first_piece)
}

// Goes to a piece, with whatever words were last left on it.
pub fn open(piece: Piece) {
  key = piece.key()
  game.replace_play(newest(piece))
  revise(it => it.visit(key))
}

// Opens someone else's words. Returns false if the link doesn't hold a finished dance.
pub fn watch(link: Link) -> Bool {
  game.replace_play(link.opened(game.built_in) else return false)
  vocabulary.warn_if_unreadable()
  @warning.check()
  true
}

pub fn save() {
  (play, medal) = (game.play, game.verdict?.medal())
  revise(it => it.save(play, medal))
}

fn revise(change: pure fn(edit Progress)) {
  // If the saved taught words are damaged, the dance may have some that only this tab still knows.
  // This saves those too, or the dance would stop short after a reload.
  vocabulary.set_aside_unreadable()

  // A save sets aside progress that can't be read, so the player is told first.
  @warning.check()
  @saved.change(change)
}

// Takes up any change that this tab hasn't yet heard of.
pub fn read_again() { @saved.read_again() }

// Takes up what another tab has done to this piece, which the next move here would save over.
fn catch_up() {
  if game.is_watching { return }
  latest = newest(game.piece)
  if latest != game.play { game.replace_play(latest) }
}

// A piece as it's saved. If that's what is being played, it keeps its offer of Undo.
fn newest(piece: Piece) -> Play {
  // It may have a word that another tab has only just taught.
  vocabulary.read_again()
  stored = Play.resumed(vocabulary.mine, piece, @progress.attempt(piece.key()))
  playing = game.play.relisted(vocabulary.mine)
  is_same = piece == playing.piece
    and stored.whole == playing.whole
    and stored.is_hinted == playing.is_hinted
  if is_same and not playing.is_watching { playing } else { stored }
}
