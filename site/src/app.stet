// Words for Hard Shoes: the page's frame.
import ./controls { Controls }
import ./speaker { Speaker, WebAudio }
import ./stage { Stage }
import ./finale { Finale }
import ./game
import ./picker { Picker }
import ./prompt { Prompt }
import ./sheet { Sheet }

with Speaker = WebAudio {}

view Page() {
  <div class="hall dark">
    <header>
      <h1>"Words for " <em>"Hard Shoes"</em></h1>
    </header>
    <main>
      <section class="wings" aria-label="The stage"><Stage/><Controls/></section>
      <section class="paper light" aria-labelledby="dance-title">
        <Heading/>
        <Sheet/>
        <Prompt/>
        if game.verdict is some(verdict) { <Finale verdict={verdict}/> } else { <Picker/> }
      </section>
    </main>
  </div>
}

view Heading() {
  <div class="heading">
    <h2 id="dance-title">{game.dance.title}</h2>
    <p class="facts">"{game.routine.meter.label} · {game.routine.bars.with_noun("bar", "bars")}"</p>
    if game.par is some(par) {
      <p class="tally" class.over={game.chain.words.size > par}>
        "{game.chain.words.size.with_noun("word", "words")} · par {par}"
      </p>
    }
  </div>
}
