// The routine, written out in bars, with a place under each step for its syllable.
import ./game
import ./marks { Mark }
import ./routine { Step }

pub view Sheet() {
  <ol class="sheet" aria-label="The routine" style.--pulses={game.routine.meter.pulses}>
    for bar in 0..game.routine.bars { <Bar bar={bar}/> }
  </ol>
}

view Bar(bar: Size) {
  <li class="bar" aria-label="Bar {bar + 1}">
    for index, step in game.routine.steps key index {
      if step.bar == bar { <Place step={step}/> }
    }
  </li>
}

view Place(step: Step) {
  <div class="step" class.held={step.length > 1} style.--length={step.length}>
    <span class="beat" role="img" aria-label={step.stress.name}><Mark stress={step.stress}/></span>
    <span class="syllable"></span>
  </div>
}
