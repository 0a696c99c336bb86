// The routine, written out in bars, with a place under each step for its syllable.
import browser
import ./game
import ./marks { Mark, capital }
import ./picker
import ./player
import ./routine { Step }
import ./shows
import ./slots { Syllable }

live syllables = slots.syllables(game.sheet, picker.trial, game.play.lexicon)
live sounding = player.step_in(game.routine)

pub view Sheet() {
  live step = @sounding else min(game.sheet.covered, game.routine.steps.size - 1)
  live bar_in_use = game.routine.steps.get(@step)?.bar

  // A long routine may have to scroll. It follows the dancer, and then waits at the next free step.
  task follow {
    restart on @bar_in_use, game.piece

    bar = @bar_in_use else return
    await next_draw()
    page_top = window.scroll_y
    for id in ["bar-{bar + 1}", "bar-{bar}"] {
      document.get_element_by_id(id)?.scroll_into_view(block: :nearest)
    }

    // That may have scrolled the page too, and the dancer out of sight.
    if shows.is_on and window.scroll_y != page_top { window.scroll_to(window.scroll_x, page_top) }
  }

  <ol
    class="sheet"
    class.short={game.routine.bars <= 2}
    class.middling={2 < game.routine.bars <= 4}
    class.stuck={game.ending is none}
    aria-label="The routine"
    style.--pulses={game.routine.meter.pulses}
  >
    for bar in 0..game.routine.bars { <Bar bar={bar}/> }
  </ol>
}

view Bar(bar: Size) {
  live is_complete = game.routine.is_bar_complete(bar, game.sheet.covered)

  <li id="bar-{bar}" class="bar" class.complete={@is_complete} aria-label="Bar {bar + 1}">
    for index, step in game.routine.steps key index {
      if step.bar == bar { <Place step={step} index={index}/> }
    }
  </li>
}

view Place(step: Step, index: Size) {
  live is_next = index == game.sheet.covered

  <div
    class="step"
    class.held={step.length > 1}
    class.next={@is_next}
    class.sounding={@sounding == index}
    style.--length={step.length}
  >
    <span class="beat" role="img" aria-label={step.stress.name}><Mark stress={step.stress}/></span>
    if @syllables.get(index) is some(syllable) {
      <Tile syllable={syllable}/>
    } else {
      <span class="syllable">
        if @is_next and game.sheet.next_letter() is some(letter) { "{capital(letter)}…" }
      </span>
    }
  </div>
}

view Tile(syllable: Syllable) {
  <span
    class="syllable {syllable.standing.name}"
    class.first={syllable.is_first}
    class.last={syllable.is_last}
    class.taught={syllable.is_taught}
    class.odd={syllable.word % 2 == 1}
    style.--letters={syllable.text.size}
  >
    {syllable.text}
  </span>
  if syllable.is_taught and syllable.is_first {
    <small class="whose">
      if game.is_watching { "sender’s" } else { "mine" }
    </small>
  }
}
