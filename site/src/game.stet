// The game that's being played.
import storage
import ./advice
import ./chain { Chain }
import ./judge { Medal }
import ./link { Link }
import ./piece { Piece }
import ./play { Play }
import ./player
import ./progress { Attempt, Progress }
import ./remarks
import ./score { Score }
import ./solver { Solver }
import ./unreadable
import ./vocabulary
import ./word { Word }
import ./word_list

const first_piece = Piece.listed(:kesh)

pub live list = vocabulary.mine.list
pub var play = Play.resumed(vocabulary.mine, first_piece, Attempt {})
pub live piece = @play.piece
pub live routine = @piece.routine()
pub live sheet = @play.sheet
live is_hinted = @play.is_hinted
pub live is_watching = @play.is_watching

live saved = storage.slot("progress", Progress(), on.outside_change: catch_up())
live warning = unreadable.warning(@saved, advice.progress_lost, advice.progress_gone_back)
live solver = Solver(@list, @routine.stresses())

// The fewest words that would finish the sheet. It's none at a dead end.
pub live ending = @solver.finish(@sheet)
pub live words_astray = @solver.words_astray(@sheet)

live par_list = word_list.for_par()

// A routine that can't be filled has no par.
pub live par = Solver(@par_list, @routine.stresses())
  .finish(Chain(@routine.stresses()))
  .map(words => judge.par_for(words.size, @routine.bars))

pub live verdict = if @sheet.is_complete() {
  @par.map(most => judge.verdict(@sheet.words, most, @is_hinted, @play.lexicon))
} else {
  none
}

// The word that the player is considering, which the sheet holds up against the next steps.
pub var trial: Word? = none

// A show is a dance from the top, and not just the bar that's danced as a word is laid.
pub var shows_begun = 0
var is_latest_a_show = false
pub live is_show_on = @is_latest_a_show and player.performance is not none

fn change_progress(change: pure fn(edit Progress)) {
  // If the saved taught words are damaged, the dance may have some that only this tab still knows.
  // This saves those too, or the dance would stop short after a reload.
  vocabulary.set_aside_unreadable()

  // A save sets aside progress that can't be read, so the player is told first.
  @warning.check()
  @saved.change(change)
}

pub fn resume() { open(Piece.from_key(@saved.value.current) else first_piece) }

// Goes to a piece, with whatever words were last left on it.
pub fn open(piece: Piece) {
  key = piece.key()
  show(newest(piece))
  change_progress(it => it.visit(key))
}

// Shows someone else's words. Returns false if the link doesn't hold a finished dance.
pub fn watch(link: Link) -> Bool {
  show(link.opened(vocabulary.built_in) else return false)
  vocabulary.warn_if_unreadable()
  @warning.check()
  true
}

// Takes up what another tab has done to this piece, which the next move here would save over.
fn catch_up() {
  if @is_watching { return }
  latest = newest(@piece)
  if latest != @play { show(latest) }
}

// A piece as it's saved. If that's what is being played, it keeps its offer of Undo.
fn newest(piece: Piece) -> Play {
  // It may have a word that another tab has only just taught.
  vocabulary.read_again()
  stored = Play.resumed(vocabulary.mine, piece, @saved.value.attempt(piece.key()))
  is_same = piece == @piece and stored.whole == @play.whole and stored.is_hinted == @is_hinted
  if is_same and not @is_watching { @play } else { stored }
}

pub fn teach(word: Word) {
  vocabulary.add(word)
  relist()

  // She may be tapping out the word as it was being marked.
  player.stop()
  if @play.waiting().has(word) { remarks.say(:taught(word)) }
}

// Teaches a word and tries it as the next one. A word that the dance was waiting for isn't laid,
// even if it waits behind another, since that would give up the rest.
pub fn teach_and_lay(word: Word) {
  was_waiting = @play.waiting().has(word)
  teach(word)
  if was_waiting { return }
  try_to_lay(word) catch refusal { remarks.say(:refusal(advice.taught_anyway(word, refusal))) }
}

pub fn remove(word: Word) {
  vocabulary.remove(word)
  relist()
}

// Takes up a change to the player's taught words.
pub fn relist() {
  relisted = @play.relisted(vocabulary.mine)
  if relisted.sheet != @sheet { return show(relisted) }
  @play = relisted
  remarks.relist(@list)
}

// Whether this is a listed word that can come next, and the dance can be finished from there.
pub fn leads_on(word: Word) -> Bool {
  var longer = copy @sheet
  longer.add(word) catch _ { return false }
  @list.has(word) and @solver.finish(longer) is not none
}

fn show(play: Play) {
  player.stop()
  @play = play
  remarks.clear()
}

fn save() {
  (played, medal) = (@play, @verdict?.medal())
  change_progress(it => it.save(played, medal))
}

pub fn best_medal(piece: Piece) -> Medal? { @saved.value.attempt(piece.key()).best }

pub fn dances_with(word: Word) -> Size {
  @saved.value.attempts.count((_, attempt) => attempt.words.has(word.marked()))
}

pub fn homemade_pieces() -> List<Piece> {
  @saved.value.attempts.keys().filter_map(Piece.from_key).filter(piece => piece is :homemade(_))
}

pub fn try_on(word: Word?) { @trial = word }

pub fn lay(picked: Word) {
  try_to_lay(picked) catch refusal { remarks.say(:refusal(advice.why_not(picked, refusal))) }
}

// Lays a word on the next steps, in its other pronunciation if only that one fits.
fn try_to_lay(picked: Word) {
  first_step = @sheet.covered
  word = @play.lay(picked)
  remarks.clear()
  if word != picked { remarks.say(:note(advice.said_the_other_way(picked, word))) }
  save()
  if @sheet.is_complete() { dance_words() } else { dance_from_bar(@routine.steps[first_step].bar) }
}

fn dance_from_bar(bar: Size) {
  passage = @piece.score(@sheet).starting_at(bar * @routine.meter.pulses)
  @is_latest_a_show = false
  player.perform(passage, @routine, 1)
}

// A short routine that's finished is danced twice, as it would be on the right foot and the left.
pub fn dance_words() {
  rounds = if @sheet.is_complete() and @routine.bars <= 4 { 2 } else { 1 }
  put_on_show(@piece.score(@sheet), rounds)
}

pub fn show_steps() { put_on_show(score.of_steps(@routine), 1) }

fn put_on_show(danced: Score, rounds: Size) {
  @shows_begun += 1
  @is_latest_a_show = true
  player.perform(danced, @routine, rounds)
}

// Suggests the first word of a shortest ending, in built-in words if there's one of those.
pub fn hint() -> Word? {
  word = try (try solver.ending_to_hint(@sheet, @play.lexicon)).first()
  @play.count_hint()
  remarks.say(:hint(advice.hint(word)))
  save()
  word
}

pub fn take_back(count: Size = 1) {
  player.stop()
  @play.take_back(count)
  remarks.clear()
  save()
}

pub fn start_over() {
  player.stop()
  @play.start_over()
  remarks.say(:note(advice.started_over))
  save()
}

pub fn undo() {
  // A change in another tab ends the offer, even if word of it hasn't yet arrived.
  @saved.read_again()
  player.stop()
  @play.undo()
  remarks.clear()
  save()
}
