// Turns a score's pulses into seconds, and its taps and notes into sounds.
import ./routine { Meter }
import ./score { Score }
import ./synth { Sound }

pub data Cue { at: F64, sound: Sound }

pub table Pace | label: Str | speed: F64 {
  slow         | "Slow"     | 0.7
  steady       | "Steady"   | 1.0
  lively       | "Lively"   | 1.25
}

// A score that's performed one or more times through, with no gap between.
pub data Performance { score: Score, rounds: Size, pulse_seconds: F64 }

pub fn Performance.of(score: Score, rounds: Size, meter: Meter, pace: Pace) -> Performance {
  Performance { score, rounds, pulse_seconds: 1.0 / (meter.pulses_a_second * pace.speed) }
}

fn Performance.round_seconds(self) -> F64 { F64(@score.to - @score.from) * @pulse_seconds }

pub fn Performance.seconds(self) -> F64 { @round_seconds() * F64(@rounds) }

// When this pulse comes, in seconds from the start.
pub fn Performance.time_of(self, round: Size, pulse: Size) -> F64 {
  F64(round) * @round_seconds() + F64(pulse - @score.from) * @pulse_seconds
}

pub fn Performance.cues(self) -> List<Cue> {
  var cues = List<Cue>()
  for round in 0..@rounds {
    for tap in @score.taps {
      cues.push(Cue { at: @time_of(round, tap.start), sound: :tap(tap.strike) })
    }

    for note in @score.notes {
      milliseconds = (F64(note.length) * @pulse_seconds * 1000.0).round().to_int()
        else panic("the note is too long")
      cues.push(Cue {
        at: @time_of(round, note.start),
        sound: :note(note.voice, note.pitch, milliseconds),
      })
    }
  }

  cues
}

// The step that the dancer is on at this time, if she's on one.
pub fn Performance.step_at(self, time: F64) -> Size? {
  if not (0.0 <= time < @seconds()) { return none }
  into_round = time % @round_seconds()
  @score.taps.last_where(tap => @time_of(0, tap.start) <= into_round)?.step
}
