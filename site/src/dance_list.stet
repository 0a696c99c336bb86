// The dialog in which a dance is chosen.
import ./dances { Dance }
import ./game
import ./marks { Mark }
import ./modal { Modal }
import ./piece { Piece }
import ./rosette { Rosette }
import ./saves

pub view DanceList(on.close) {
  live pieces = Dance.all.map(dance => Piece.listed(dance)) + saves.progress.homemade_pieces()

  <Modal title="Dances" on.close={on.close()}>
    <ul>
      for piece in @pieces key piece.key() {
        <Entry
          piece={piece}
          on.choose={
            saves.open(piece)
            on.close()
          }
        />
      }
    </ul>
  </Modal>
}

view Entry(piece: Piece, on.choose) {
  live routine = piece.routine()
  live is_current = game.piece == piece

  <li>
    <button class="plain" aria-current={@is_current} autofocus={@is_current} on.click={on.choose()}>
      <span class="about">
        <strong>{piece.title()}</strong>
        <small>{@routine.summary()}</small>
        <span class="opening">
          for index, step in @routine.steps key index {
            if step.bar < 2 { <Mark stress={step.stress}/> }
          }
        </span>
      </span>
      <Rosette medal={saves.progress.best_medal(piece)}/>
    </button>
  </li>
}
