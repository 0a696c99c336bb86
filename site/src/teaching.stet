// The dialogs in which a player teaches a word, and sees or removes those that they've taught.
import icons { Icon }
import ./advice
import ./lesson { Lesson, Part }
import ./lexicon { Objection }
import ./marks { Mark }
import ./modal { Modal }
import ./moves
import ./picker { Chip }
import ./player
import ./prompt { Waiting }
import ./saves
import ./score
import ./vocabulary
import ./word { Word }

pub view MyWords(on.close) {
  fn close() {
    player.stop()
    on.close()
  }

  <Modal title="My words" on.close={close()}>
    <LessonForm typed="" teach={moves.teach} on.taught={Window.focus("new-word")}/>
    <TaughtList/>
  </Modal>
}

view TaughtList() {
  live words = vocabulary.mine.taught.sorted_by(word => word.spelling[..])
  var removed: Word? = none

  // The focus goes to a neighbor, so that the player keeps their place in a long list.
  fn remove(word: Word) {
    place = @words.find(word) else return
    vocabulary.remove(word)
    @removed = word
    if @words.is_empty() { return Window.focus("taught") }
    Window.focus("remove-{@words[min(place, @words.size - 1)].marked()}")
  }

  // This also takes the focus if another tab removes the word that had it.
  <section id="taught" tabindex="-1" aria-labelledby="taught-count">
    <h3 id="taught-count">"Taught so far: {@words.size} of {lexicon.most_taught}"</h3>
    if @words.is_empty() {
      <p>"The words that you teach will be listed here."</p>
    } else {
      <ul class="taught">
        for word in @words key word.marked() { <TaughtWord word={word} on.remove={remove(word)}/> }
      </ul>
    }
    <p class="removal" role="status">
      if @removed is some(word) and not @words.has(word) {
        {advice.removed(word, saves.progress.dances_with(word))}
      }
    </p>
  </section>
}

view TaughtWord(word: Word, on.remove) {
  // A screen reader says RUTH and ruth alike.
  live beats = word.stresses.map(stress => stress.name).join(", ")

  <li>
    <Chip word={word}/>
    <button
      id="remove-{word.marked()}"
      class="small"
      aria-label="Remove {word.marked()} ({@beats})"
      on.click={on.remove()}
    >
      "Remove"
    </button>
  </li>
}

// Teaches a word that was typed in the word field.
pub view TeachIt(typed: Str, on.close) {
  fn close() {
    on.close()
    picker.focus_field()
  }

  <Modal
    title="Teach it"
    on.close={
      player.stop()
      close()
    }
  >
    <Waiting/>
    <LessonForm typed={typed} teach={moves.teach_and_lay} on.taught={close()}/>
  </Modal>
}

// What came of pressing Keep it.
type Outcome = taught(Word) | refused(why: Text)

view LessonForm(typed: Str, teach: later nonblocking fn(Word) fails Objection, on.taught) {
  // On a touch screen, the field's keyboard would cover the rest of the dialog.
  var starts_in_field = typed.is_empty() and not Window.matches_media("(pointer: coarse)")
  var lesson = Lesson(typed)
  var outcome: Outcome? = none
  live routine = @lesson.routine()
  live step = if @routine is some(routine) { player.step_in(routine) } else { none }

  // What was said may be untrue once a word is removed, here or in another tab.
  task forget_outcome {
    loop {
      count = vocabulary.mine.taught.size
      await until vocabulary.mine.taught.size != count
      if vocabulary.mine.taught.size < count { @outcome = none }
    }
  }

  // What was being danced, or said, was about the word as it was.
  fn revise(change: fn(edit Lesson)) {
    player.stop()
    change(edit @lesson)
    @outcome = none
  }

  fn keep() {
    word = @lesson.word() else {
      why = if @lesson.letters.is_empty() { advice.nothing_to_teach } else { advice.only_letters }
      @outcome = :refused(why)
      return
    }

    teach(word) catch objection {
      @outcome = :refused(advice.why_not_taught(word, objection))
      return
    }

    @lesson = Lesson("")
    @outcome = :taught(word)
    on.taught()
  }

  fn hear() {
    if @routine is some(routine) { player.perform(score.of_steps(routine), routine, 1) }
  }

  <form tabindex="-1" autofocus={not @starts_in_field} on.submit={keep()}>
    <label>
      "Word to teach"
      <input
        id="new-word"
        autofocus={@starts_in_field}
        autocomplete="off"
        autocapitalize="none"
        spellcheck="false"
        enterkeyhint="next"
        maxlength={picker.longest_typing}
        value={@lesson.typed}
        on.input={revise(it => it = Lesson(value))}
        // The word isn't marked yet, so Enter goes on to that, and doesn't keep it.
        on.keydown.enter.prevent={
          if @lesson.letters.size == 1 { Window.focus("part-0") }
          if @lesson.letters.size > 1 { Window.focus("gap-1") }
        }
      />
    </label>
    if @lesson.letters.size > 1 {
      <Letters lesson={@lesson} on.toggle={revise(it => it.toggle_division(value))}/>
    }
    if not @lesson.letters.is_empty() {
      <fieldset>
        <legend>"Press each syllable that’s stressed"</legend>
        <div class="parts">
          for index, part in @lesson.parts() {
            <Syllable
              part={part}
              is_sounding={@step == index}
              on.toggle={revise(it => it.toggle_stress(part.start))}
            />
          }
        </div>
      </fieldset>
    }
    <p role="status" class.refusal={@outcome is some(:refused(_))}>
      match @outcome {
        some(:taught(word)) => "{advice.taught(word)}"
        some(:refused(why)) => "{why}"
        none => {}
      }
    </p>
    <footer>
      <button type="button" disabled={@routine is none} on.click={hear()}>
        <Icon name={icons.footprints}/>
        "Hear it"
      </button>
      <button class="primary">"Keep it"</button>
    </footer>
  </form>
}

view Letters(lesson: Lesson, on.toggle: Size) {
  <fieldset>
    <legend>"Press between letters to divide it into syllables"</legend>
    <div class="letters">
      for at, letter in lesson.letters key at {
        <span class="letter">
          <span>"{letter}"</span>
          if lesson.letters.get(at + 1) is some(next) {
            <button
              id="gap-{at + 1}"
              type="button"
              class="plain gap"
              aria-label="Divide after letter {at + 1}, between {letter} and {next}"
              aria-pressed={lesson.divisions.has(at + 1)}
              on.click={on.toggle(at + 1)}
            ></button>
          }
        </span>
      }
    </div>
  </fieldset>
}

view Syllable(part: Part, is_sounding: Bool, on.toggle) {
  <button
    id="part-{part.start}"
    type="button"
    class="plain part"
    class.lit={is_sounding}
    aria-label="Stress {part.letters}"
    aria-pressed={part.stress == :heavy}
    on.click={on.toggle()}
  >
    <Mark stress={part.stress}/>
    <strong>{part.marked()}</strong>
    <small>
      if part.stress == :heavy { "stressed" } else { "unstressed" }
    </small>
  </button>
}
