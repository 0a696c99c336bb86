// Words for Hard Shoes: the page's frame.
import icons { Icon }
import widgets/toasts
import ./composer { Composer }
import ./controls { Controls }
import ./dance_list { DanceList }
import ./finale { Finale, Invitation }
import ./game
import ./help { Help }
import ./marks { Mark }
import ./picker { Picker }
import ./player
import ./presses
import ./prompt { Prompt }
import ./saves
import ./sheet { Sheet }
import ./speaker { Speaker, WebAudio }
import ./stage { Stage }
import ./teaching { MyWords, TeachIt }
import ./vocabulary

with Speaker = WebAudio {}

// Words and medals are saved by just two functions, whose changes have claims in progress.stet.
// Taught words are saved by three more.
claim never uses Storage.set except [
  saves.open,
  saves.save,
  vocabulary.add,
  vocabulary.remove,
  vocabulary.set_aside_unreadable,
  player.set_pace,
  player.set_muted,
  composer.revise,
]

type Dialog = dances | composer | my_words | teach_it(typed: Text) | help

view Page() {
  var dialog: Dialog? = none

  <div class="hall dark" on.mount={presses.drop_doubles()}>
    <header>
      <h1>"Words for " <em>"Hard Shoes"</em></h1>
      <p class="tagline">"Fill the steps with words, and hear them danced."</p>
      <button on.click={@dialog = :dances}>
        <Icon name={icons.list_music}/><span>"Dances"</span>
      </button>
      <button on.click={@dialog = :composer}>
        <Icon name={icons.pencil}/><span>"Make your own"</span>
      </button>
      <button on.click={@dialog = :my_words}>
        <Icon name={icons.book_heart}/><span>"My words"</span>
      </button>
      <button on.click={@dialog = :help}>
        <Icon name={icons.circle_help}/><span>"How to play"</span>
      </button>
    </header>
    <main>
      <section class="wings" aria-label="The stage"><Stage/><Controls/></section>
      <section class="paper light" aria-labelledby="dance-title">
        <Heading/>
        <Sheet/>
        if game.is_watching {
          <Invitation/>
        } else {
          <Prompt/>
          if game.verdict is some(verdict) {
            <Finale verdict={verdict}/>
          } else {
            <Picker on.teach={@dialog = :teach_it(value)}/>
          }
        }
      </section>
    </main>
    match @dialog {
      some(:dances) => <DanceList on.close={@dialog = none}/>
      some(:composer) => <Composer on.close={@dialog = none}/>
      some(:my_words) => <MyWords on.close={@dialog = none}/>
      some(:teach_it(typed)) => <TeachIt typed={typed} on.close={@dialog = none}/>
      some(:help) => <Help on.close={@dialog = none}/>
      none => {}
    }
    <toasts.ToastList/>
  </div>
}

view Heading() {
  <div class="heading">
    <h2 id="dance-title">{game.piece.title()}</h2>
    <p class="facts">{game.routine.summary()}</p>
    <p class="legend">
      <span><Mark stress={:heavy}/>"stressed, heel"</span>
      <span><Mark stress={:light}/>"unstressed, toe"</span>
    </p>
    if game.par is some(par) {
      <p class="tally" class.over={game.sheet.words.size > par}>
        "{game.sheet.words.size.with_noun("word", "words")} · par {par}"
      </p>
    }
  </div>
}
