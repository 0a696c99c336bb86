// The player's moves, with what's said, saved and danced after each.
import ./advice
import ./game
import ./player
import ./remarks
import ./saves
import ./shows
import ./solver
import ./vocabulary
import ./word { Word }

pub fn lay(picked: Word) {
  try_to_lay(picked) catch refusal { remarks.say(:refusal(advice.why_not(picked, refusal))) }
}

// Lays a word on the next steps, in its other pronunciation if only that one fits.
fn try_to_lay(picked: Word) {
  first_step = game.sheet.covered
  word = game.change(it => it.lay(picked))
  remarks.clear()
  if word != picked { remarks.say(:note(advice.said_the_other_way(picked, word))) }
  saves.save()
  if game.sheet.is_complete() {
    shows.dance_words()
  } else {
    shows.dance_from_bar(game.routine.steps[first_step].bar)
  }
}

pub fn teach(word: Word) {
  vocabulary.add(word)

  // She may be tapping out the word as it was being marked.
  player.stop()
  if game.play.waiting().has(word) { remarks.say(:taught(word)) }
}

// Teaches a word and tries it as the next one. A word that the dance was waiting for isn't laid,
// even if it waits behind another, since that would give up the rest.
pub fn teach_and_lay(word: Word) {
  was_waiting = game.play.waiting().has(word)
  teach(word)
  if was_waiting { return }
  try_to_lay(word) catch refusal { remarks.say(:refusal(advice.taught_anyway(word, refusal))) }
}

// Suggests the first word of a shortest ending, in built-in words if there's one of those.
pub fn hint() -> Word? {
  word = try (try solver.ending_to_hint(game.sheet, game.play.lexicon)).first()
  game.change(it => it.count_hint())
  remarks.say(:hint(advice.hint(word)))
  saves.save()
  word
}

pub fn take_back(count: Size = 1) {
  player.stop()
  game.change(it => it.take_back(count))
  remarks.clear()
  saves.save()
}

pub fn start_over() {
  player.stop()
  game.change(it => it.start_over())
  remarks.say(:note(advice.started_over))
  saves.save()
}

pub fn undo() {
  // A change in another tab ends the offer, even if word of it hasn't yet arrived.
  saves.read_again()
  player.stop()
  game.change(it => it.undo())
  remarks.clear()
  saves.save()
}
