// What the dancer is asked to dance. A show is a dance from the top, which brings the stage into
// sight. The bar that she dances as a word is laid isn't one.
import ./game
import ./player
import ./score { Score }

pub var begun = 0
var is_latest_a_show = false
pub live is_on = @is_latest_a_show and player.performance is not none

// A short routine that's finished is danced twice, as it would be on the right foot and the left.
pub fn dance_words() {
  rounds = if game.sheet.is_complete() and game.routine.bars <= 4 { 2 } else { 1 }
  begin(game.piece.score(game.sheet), rounds)
}

pub fn dance_steps() { begin(score.of_steps(game.routine), 1) }

fn begin(danced: Score, rounds: Size) {
  @begun += 1
  @is_latest_a_show = true
  player.perform(danced, game.routine, rounds)
}

pub fn dance_from_bar(bar: Size) {
  passage = game.piece.score(game.sheet).starting_at(bar * game.routine.meter.pulses)
  @is_latest_a_show = false
  player.perform(passage, game.routine, 1)
}
