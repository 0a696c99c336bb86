// A dancer's routine: bars of heavy and light steps.
//
// Time is counted in pulses, which are eighth notes. A step lands on a pulse, and may be held
// through the next ones. However long it's held, it takes one syllable.
import ./word { Stress }

pub table Meter | label: Str | pulses: Size | pulses_a_second: F64 {
  jig           | "Jig"      | 6            | 4.6
  reel          | "Reel"     | 8            | 5.4
}

// What happens on one pulse, and how a routine's notation writes that.
pub table Beat | sign: Str {
  heavy        | "X"
  light        | "x"
  hold         | "-"
}

pub const most_bars = 8

pub data Step { stress: Stress, bar: Size, start: Size, length: Size }

pub type Routine {
  pub readonly meter: Meter,
  pub readonly bars: Size,
  pub readonly steps: List<Step>,
}
  claim 1 <= @bars <= most_bars
  // The steps are in order, and fill the bars with no gap or overlap.
  claim fills(@steps, @bars * @meter.pulses)
  claim every step in @steps {
    step.bar < @bars and lies_in_bar(step.start, step.length, step.bar, @meter)
  }
  claim every bar in 0..@bars {
    any step in @steps { step.bar == bar }
  }

// Whether these steps run from the first pulse until `end`, each starting as the one before it
// ends.
spec fn fills(steps: [Step], end: Int) -> Bool {
  (every i, step in steps { step.start == end_of(steps, i) })
    and (every i, step in steps {
      every earlier in 0..i { end_of(steps, earlier + 1) <= step.start }
    })
    and end_of(steps, steps.size) == end
}

// The pulse at which the first `count` steps are over.
spec fn end_of(steps: [Step], count: Int) -> Int {
  if 0 < count <= steps.size { steps[count - 1].start + steps[count - 1].length } else { 0 }
}

// Whether a step or a note takes some time, and all of it within this bar.
pub spec fn lies_in_bar(start: Int, length: Int, bar: Int, meter: Meter) -> Bool {
  bar * meter.pulses <= start < start + length <= (bar + 1) * meter.pulses
}

// Makes a routine from whole bars, each of which has to begin with a step.
pub fn Routine.of(meter: Meter, beats: [Beat]) -> Routine? {
  spec is_whole_bars = beats.size % meter.pulses == 0 and 1 <= beats.size / meter.pulses <= 8
  spec holds_over_bar_line = any pulse, beat in beats {
    beat == :hold and pulse % meter.pulses == 0
  }

  claim (result is not none) == (is_whole_bars and not holds_over_bar_line)
  claim if result is some(routine) {
    routine.meter == meter
      and routine.pulses() == beats.size
      and (every step in routine.steps { is_written(step, beats) })
  }

  bars = beats.size / meter.pulses
  if beats.size % meter.pulses != 0 or not (1 <= bars <= most_bars) { return none }

  var steps = List<Step>()
  for start, beat in beats {
    invariant fills(steps, start)

    if beat == :hold {
      if start % meter.pulses == 0 { return none }
      steps[steps.size - 1].length += 1
    } else {
      stress = if beat == :heavy { Stress.heavy } else { Stress.light }
      steps.push(Step { stress, bar: start / meter.pulses, start, length: 1 })
    }
  }

  Routine { meter, bars, steps }
}

// Whether the beats have this step's stress where it starts, and then hold it until it ends.
spec fn is_written(step: Step, beats: [Beat]) -> Bool {
  beats.get(step.start) == (if step.stress == :heavy { Beat.heavy } else { Beat.light })
    and (every pulse in step.start + 1..step.start + step.length {
      pulse < beats.size and beats[pulse] == :hold
    })
}

// Reads a notation such as "Xxx Xxx|X-x X--". Its spaces and bar lines are only for the reader.
pub fn Routine.read(meter: Meter, notation: Str) -> Routine? {
  var beats = List<Beat>()
  for sign in notation.chars {
    if sign is ' ' | '|' { continue }
    beats.push(try Beat.all.first_where(beat => beat.sign == "{sign}"))
  }

  Routine.of(meter, beats)
}

pub fn Routine.beats(self) -> List<Beat> {
  var beats = List.filled(@pulses(), Beat.hold)
  for step in @steps {
    beats[step.start] = if step.stress == :heavy { :heavy } else { :light }
  }

  beats
}

pub fn Routine.notation(self) -> Text { @beats().map(beat => beat.sign).join("") }

pub fn Routine.summary(self) -> Text { "{@meter.label} · {@bars.with_noun("bar", "bars")}" }

pub fn Routine.pulses(self) -> Size { @bars * @meter.pulses }

pub fn Routine.stresses(self) -> List<Stress> { @steps.map(step => step.stress) }

// Whether every step of this bar has a syllable, when words cover the first `covered` steps.
pub fn Routine.is_bar_complete(self, bar: Int, covered: Size) -> Bool {
  claim result == (every i, step in @steps { step.bar != bar or i < covered })

  (@steps.find_last_where(step => step.bar == bar) else return true) < covered
}
