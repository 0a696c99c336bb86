// The line under the sheet, which says what to do next or what went wrong.
import icons { Icon }
import ./advice
import ./game

pub view Prompt() {
  <div class="prompt">
    <p role="status" class.refusal={game.remark?.is_refusal else false}>
      {game.remark?.text else advice.next_move(game.chain)}
    </p>
    <button class="ghost small" disabled={game.chain.words.is_empty()} on.click={game.take_back()}>
      <Icon name={icons.undo_2}/>
      "Take back"
    </button>
    <button class="ghost small" disabled={game.chain.words.is_empty()} on.click={game.start_over()}>
      <Icon name={icons.rotate_ccw}/>
      "Start over"
    </button>
  </div>
}
