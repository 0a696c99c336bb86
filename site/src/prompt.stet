// The lines under the sheet, which say what to do next or what went wrong.
import icons { Icon }
import ./advice
import ./game
import ./moves
import ./picker
import ./remarks

live missing = game.play.waiting().first()

// At a dead end, or while words are waiting, a warning speaks in place of the next move.
live message = remarks.latest?.text()
  else if game.ending is none or @missing is not none { "" } else { advice.next_move(game.sheet) }

pub view Prompt() {
  <div class="prompt">
    <div class="messages">
      <Waiting/>
      if game.ending is none { <DeadEnd/> }
      <div class="line">
        <p role="status" class.refusal={remarks.latest is some(:refusal(_))}>{@message}</p>
        // Among the other buttons it would shift them, and a double press could then take a hint.
        if game.play.erased is not none { <Undo/> }
      </div>
    </div>
    <button
      class="ghost small"
      disabled={game.ending is none or game.sheet.is_complete()}
      on.click={picker.give_hint()}
    >
      <Icon name={icons.lightbulb}/>
      "Hint"
    </button>
    <button
      class="ghost small"
      data-repeats=""
      disabled={game.sheet.words.is_empty()}
      on.click={moves.take_back()}
    >
      <Icon name={icons.undo_2}/>
      "Take back"
    </button>
    <button class="ghost small" disabled={game.play.is_blank()} on.click={moves.start_over()}>
      <Icon name={icons.rotate_ccw}/>
      "Start over"
    </button>
  </div>
}

// No other message takes its place, so it's there before any move that would give the words up.
pub view Waiting() {
  <p class="waiting" role="status">
    if @missing is some(word) { {advice.stops_before(word)} }
  </p>
}

view Undo() {
  <button
    class="small"
    on.click={
      moves.undo()
      if not game.sheet.is_complete() { picker.focus_field() }
    }
  >
    <Icon name={icons.undo}/>
    "Undo"
  </button>
}

view DeadEnd() {
  <div class="dead-end" role="alert">
    <Icon name={icons.triangle_alert}/>
    <p><strong>"Dead end. "</strong>{advice.dead_end(game.sheet)}</p>
    if game.words_astray is some(count) {
      <button
        class="small"
        on.click={
          moves.take_back(count: count)
          picker.focus_field()
        }
      >
        "Go back {count.with_noun("word", "words")}"
      </button>
    }
  </div>
}
