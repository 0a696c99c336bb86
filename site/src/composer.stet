// The dialog in which a player makes up a routine.
import icons { Icon }
import storage
import ./chain { Chain }
import ./draft { Bars, Draft }
import ./marks { Mark }
import ./modal { Modal }
import ./player
import ./routine { Beat, Meter }
import ./saves
import ./score
import ./solver { Solver }
import ./vocabulary

const lengths: List<Bars> = [2, 4, 8]

// This is saved, so that neither a stray click outside the dialog nor a reload loses any work.
live saved = storage.slot("draft", Draft())
live draft = @saved.value

fn revise(change: pure fn(edit Draft)) { @saved.change(change) }

pub view Composer(on.close) {
  live routine = @draft.routine()
  live step = player.step_in(@routine)
  live empty = Chain(@routine.stresses())
  live shortest = Solver(vocabulary.mine.list, @empty.steps).finish(@empty)

  // What's being danced is out of date as soon as a beat is changed.
  task hush {
    restart on @draft

    player.stop()
  }

  fn close() {
    player.stop()
    on.close()
  }

  <Modal title="Make your own" on.close={close()}>
    if @saved.is_unreadable and @saved.found is none {
      <p role="alert">
        "The steps that you were making up couldn’t be read, so you’re starting afresh."
      </p>
    }
    <p>"Press a beat to change it from heavy to light, or to hold the step before it."</p>
    <Shape/>
    <div class="bars" style.--pulses={@draft.meter.pulses}>
      for pulse, beat in @draft.beats() key pulse {
        is_sounding = @step is some(step) and @routine.steps.get(step)?.start == pulse
        <Pad pulse={pulse} beat={beat} is_sounding={is_sounding}/>
      }
    </div>
    if @shortest is some(words) {
      <p role="status">
        "These steps can be filled in as few as {words.size.with_noun("word", "words")}."
      </p>
    }
    <footer>
      <button on.click={player.perform(score.of_steps(@routine), @routine, 1)}>
        <Icon name={icons.footprints}/>
        "Hear it"
      </button>
      <button
        class="primary"
        on.click={
          saves.open(:homemade(@routine))
          close()
        }
      >
        "Fill it with words"
      </button>
    </footer>
  </Modal>
}

view Shape() {
  <div class="row">
    <div class="segmented" role="group" aria-label="Meter">
      for meter in Meter.all {
        <button aria-pressed={@draft.meter == meter} on.click={revise(it => it.meter = meter)}>
          {meter.label}
        </button>
      }
    </div>
    <div class="segmented" role="group" aria-label="Length">
      for bars in lengths {
        <button aria-pressed={@draft.bars == bars} on.click={revise(it => it.bars = bars)}>
          "{bars} bars"
        </button>
      }
    </div>
  </div>
}

view Pad(pulse: Size, beat: Beat, is_sounding: Bool) {
  live pulses = @draft.meter.pulses

  <button
    class="plain pad"
    data-repeats=""
    class.lit={is_sounding}
    class.opens-bar={pulse % @pulses == 0}
    aria-label="Bar {pulse / @pulses + 1}, beat {pulse % @pulses + 1}: {beat.name}"
    on.click={revise(it => it.cycle(pulse))}
  >
    match beat {
      :heavy => <Mark stress={:heavy}/>
      :light => <Mark stress={:light}/>
      :hold => "···"
    }
  </button>
}
