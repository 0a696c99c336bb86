// What takes the word list's place once every step is covered.
import icons { Icon }
import ./advice
import ./game
import ./judge { Verdict }
import ./picker
import ./piece { Piece }
import ./rosette { Rosette }
import ./saves
import ./sharing
import ./shows

fn move_on(piece: Piece) {
  saves.open(piece)
  picker.focus_field()
}

pub view Finale(verdict: Verdict) {
  <div class="finale">
    <Rosette medal={verdict.medal()}/>
    <div class="words">
      <h3 tabindex="-1" autofocus>"{verdict.medal().label} medal"</h3>
      <Verse/>
      <ul>
        <Criterion is_met={verdict.is_within_par}>"No more words than par"</Criterion>
        <Criterion is_met={verdict.has_no_repeats}>"No word used twice"</Criterion>
        <Criterion is_met={verdict.is_unaided}>"No hints"</Criterion>
        if verdict.has_taught_word {
          <Criterion is_met={false}>{advice.silver_at_most(game.play.taught_words())}</Criterion>
        }
      </ul>
      <div class="row">
        if game.piece.next() is some(next) {
          <button class="primary" on.click={move_on(next)}>
            "Next: {next.title()}"<Icon name={icons.arrow_right}/>
          </button>
        }
        <button on.click={sharing.copy_link()}><Icon name={icons.link}/>"Copy a link"</button>
      </div>
    </div>
  </div>
}

// What's there instead when the words came from a friend's link.
pub view Invitation() {
  <div class="finale">
    <div class="words">
      <h3>"Someone has sent you a dance"</h3>
      <Verse/>
      if not game.play.taught_words().is_empty() {
        <p class="note">
          "The words marked “sender’s” are ones that they taught. Watching doesn’t add them to yours."
        </p>
      }
      <div class="row">
        <button class="primary" on.click={shows.dance_words()}>
          <Icon name={icons.play}/>"Watch it"
        </button>
        <button on.click={move_on(game.piece)}>"Try it with my own words"</button>
      </div>
    </div>
  </div>
}

view Verse() {
  <p class="verse">{game.sheet.words.map(word => word.spelling).join(", ")}"!"</p>
}

view Criterion(is_met: Bool, children: view()) {
  <li class.missed={not is_met}>
    <span role="img" aria-label={if is_met { "Met:" } else { "Missed:" }}>
      <Icon name={if is_met { icons.check } else { icons.x }}/>
    </span>
    <span>children()</span>
  </li>
}
