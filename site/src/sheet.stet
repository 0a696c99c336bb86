// The routine, written out in bars, with a place under each step for its syllable.
import ./game
import ./marks { Mark, capital }
import ./player
import ./routine { Step }
import ./slots { Syllable }

live syllables = slots.syllables(game.chain, game.trial)

pub view Sheet() {
  <ol
    class="sheet"
    class.stuck={game.ending is none}
    aria-label="The routine"
    style.--pulses={game.routine.meter.pulses}
  >
    for bar in 0..game.routine.bars { <Bar bar={bar}/> }
  </ol>
}

view Bar(bar: Size) {
  live is_complete = game.routine.is_bar_complete(bar, game.chain.covered)

  <li class="bar" class.complete={@is_complete} aria-label="Bar {bar + 1}">
    for index, step in game.routine.steps key index {
      if step.bar == bar { <Place step={step} index={index}/> }
    }
  </li>
}

view Place(step: Step, index: Size) {
  live is_next = index == game.chain.covered

  <div
    class="step"
    class.held={step.length > 1}
    class.next={@is_next}
    class.sounding={player.step == index}
    style.--length={step.length}
  >
    <span class="beat" role="img" aria-label={step.stress.name}><Mark stress={step.stress}/></span>
    if @syllables.get(index) is some(syllable) {
      <Tile syllable={syllable}/>
    } else {
      <span class="syllable">
        if @is_next and game.chain.next_letter() is some(letter) { "{capital(letter)}…" }
      </span>
    }
  </div>
}

view Tile(syllable: Syllable) {
  <span
    class="syllable {syllable.standing.name}"
    class.first={syllable.is_first}
    class.last={syllable.is_last}
    class.odd={syllable.word % 2 == 1}
    style.--letters={syllable.text.size}
  >
    {syllable.text}
  </span>
}
