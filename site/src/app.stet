// Words for Hard Shoes: the page's frame.
import icons { Icon }
import ./controls { Controls }
import ./dance_list { DanceList }
import ./finale { Finale }
import ./game
import ./picker { Picker }
import ./prompt { Prompt }
import ./sheet { Sheet }
import ./speaker { Speaker, WebAudio }
import ./stage { Stage }

with Speaker = WebAudio {}

view Page() {
  var shows_dances = false

  <div class="hall dark">
    <header>
      <h1>"Words for " <em>"Hard Shoes"</em></h1>
      <button on.click={@shows_dances = true}><Icon name={icons.list_music}/>"Dances"</button>
    </header>
    <main>
      <section class="wings" aria-label="The stage"><Stage/><Controls/></section>
      <section class="paper light" aria-labelledby="dance-title">
        <Heading/>
        <Sheet/>
        <Prompt/>
        if game.verdict is some(verdict) { <Finale verdict={verdict}/> } else { <Picker/> }
      </section>
    </main>
    if @shows_dances { <DanceList on.close={@shows_dances = false}/> }
  </div>
}

view Heading() {
  <div class="heading">
    <h2 id="dance-title">{game.dance.title}</h2>
    <p class="facts">{game.routine.summary()}</p>
    if game.par is some(par) {
      <p class="tally" class.over={game.chain.words.size > par}>
        "{game.chain.words.size.with_noun("word", "words")} · par {par}"
      </p>
    }
  </div>
}
