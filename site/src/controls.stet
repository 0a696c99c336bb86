// The buttons that start, stop and pace the dancer.
import icons { Icon }
import ./cues { Pace }
import ./game
import ./player
import ./shows

pub view Controls() {
  <div class="controls">
    <button class="go" disabled={game.sheet.words.is_empty()} on.click={shows.dance_words()}>
      <Icon name={icons.play}/>
      if game.is_watching { "Dance the words" } else { "Dance my words" }
    </button>
    <button on.click={shows.dance_steps()}><Icon name={icons.footprints}/>"Hear the steps"</button>
    <div class="segmented" role="group" aria-label="Pace">
      for pace in Pace.all {
        <button class="small" aria-pressed={player.pace == pace} on.click={player.set_pace(pace)}>
          {pace.label}
        </button>
      }
    </div>
    <button
      class="icon"
      aria-label="Stop"
      disabled={player.performance is none}
      on.click={player.stop()}
    >
      <Icon name={icons.square}/>
    </button>
    <button
      class="icon"
      aria-label="Mute"
      aria-pressed={player.is_muted}
      on.click={player.set_muted(not player.is_muted)}
    >
      <Icon name={if player.is_muted { icons.volume_x } else { icons.volume_2 }}/>
    </button>
  </div>
}
