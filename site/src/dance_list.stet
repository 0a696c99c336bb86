// The dialog in which a dance is chosen.
import icons { Icon }
import widgets/dialog
import ./dances { Dance }
import ./game
import ./marks { Mark }
import ./rosette { Rosette }

pub view DanceList(on.close) {
  <dialog.Dialog class="light" aria-label="Dances" on.close={on.close()}>
    <header>
      <h2>"Dances"</h2>
      <button class="ghost icon" aria-label="Close" on.click={on.close()}>
        <Icon name={icons.x}/>
      </button>
    </header>
    <ul>
      for dance in Dance.all {
        <Entry
          dance={dance}
          on.choose={
            game.open(dance)
            on.close()
          }
        />
      }
    </ul>
  </dialog.Dialog>
}

view Entry(dance: Dance, on.choose) {
  live routine = dance.routine()
  live is_current = game.dance == dance

  <li>
    <button class="plain" aria-current={@is_current} autofocus={@is_current} on.click={on.choose()}>
      <span class="about">
        <strong>{dance.title}</strong>
        <small>{@routine.summary()}</small>
        <span class="opening">
          for index, step in @routine.steps key index {
            if step.bar < 2 { <Mark stress={step.stress}/> }
          }
        </span>
      </span>
      <Rosette medal={game.best_medal(dance)}/>
    </button>
  </li>
}
