// What the dancer and the band perform, and on which pulses.
import ./chain { Chain, spoken }
import ./routine { Routine }
import ./tune { Note, accompanies, has_melody }
import ./word { Stress }

pub type Strike = heel | toe

// `step` is the step's place in the routine, and `start` is its pulse.
pub data Tap { strike: Strike, step: Size, start: Size }

// A passage that runs from the pulse `from` until the pulse `to`.
pub data Score { taps: List<Tap>, notes: List<Note>, from: Size, to: Size }

// The dancer beats out the words so far, and the band plays the bars that they've completed.
pub fn of_words(routine: Routine, tune: [Note], chain: Chain) -> Score {
  require chain.steps == routine.stresses()
  proved require accompanies(tune, routine)

  // Each syllable is one tap, on its own step. It's a heel if it's stressed, and otherwise a toe.
  claim result.taps.size == spoken(chain.words).size
  claim every i, tap in result.taps {
    tap.step == i
      and tap.start == routine.steps[i].start
      and (tap.strike == :heel) == (spoken(chain.words)[i] == :heavy)
  }

  // The tune is all there for a bar whose steps all have syllables, and is silent in any other.
  claim every note in tune {
    result.notes.has(note)
      == (every i, step in routine.steps { step.bar != note.bar or i < spoken(chain.words).size })
  }

  claim every note in result.notes { tune.has(note) }

  // The same rule as it's heard, by pulses and not by bar numbers. The score runs up to the first
  // step that has no syllable. The fiddle plays all the way to the last bar line by then, and
  // nothing in the band sounds after that.
  spec words_end = routine.steps.get(spoken(chain.words).size)?.start else routine.pulses()
  spec bar_line = words_end - words_end % routine.meter.pulses
  claim result.from == 0 and result.to == words_end
  claim has_melody(result.notes, 0, bar_line)
  claim every note in result.notes { note.start + note.length <= bar_line }
  claim every note in tune { result.notes.has(note) == (note.start < bar_line) }

  Score {
    taps: first_taps(routine, chain.covered),
    notes: tune.filter(note => routine.is_bar_complete(note.bar, chain.covered)),
    from: 0,
    to: routine.steps.get(chain.covered)?.start else routine.pulses(),
  }
}

// The whole routine, with no tune, as a teacher would show it.
pub fn of_steps(routine: Routine) -> Score {
  Score { taps: first_taps(routine, routine.steps.size), notes: [], from: 0, to: routine.pulses() }
}

fn first_taps(routine: Routine, count: Size) -> List<Tap> {
  List.filled_by(count, index => {
    step = routine.steps[index]
    Tap { strike: strike_for(step.stress), step: index, start: step.start }
  })
}

fn strike_for(stress: Stress) -> Strike {
  if stress == :heavy { :heel } else { :toe }
}

// The same passage, begun at a later pulse.
pub fn Score.starting_at(self, from: Size) -> Score {
  claim every tap in @taps { result.taps.has(tap) == (tap.start >= from) }
  claim every note in @notes { result.notes.has(note) == (note.start >= from) }
  claim every tap in result.taps { @taps.has(tap) }
  claim every note in result.notes { @notes.has(note) }
  claim result.from == from and result.to == @to

  Score {
    taps: @taps.filter(tap => tap.start >= from),
    notes: @notes.filter(note => note.start >= from),
    from,
    to: @to,
  }
}
