// Turns a score's pulses into seconds, and its taps and notes into sounds.
import ./routine { Meter }
import ./score { Score }
import ./synth { Sound }

pub data Cue { at: F64, sound: Sound }

pub table Pace | label: Str | speed: F64 {
  slow         | "Slow"     | 0.7
  steady       | "Steady"   | 1.0
  lively       | "Lively"   | 1.25
}

// A score that's performed one or more times through, with no gap between.
pub data Performance { score: Score, rounds: Size, pulse_seconds: F64 }

pub fn Performance.of(score: Score, rounds: Size, meter: Meter, pace: Pace) -> Performance {
  Performance { score, rounds, pulse_seconds: 1.0 / (meter.pulses_a_second * pace.speed) }
}

fn Performance.round_seconds(self) -> F64 { F64(@score.to - @score.from) * @pulse_seconds }

pub fn Performance.seconds(self) -> F64 { @round_seconds() * F64(@rounds) }

// When this pulse comes, in seconds from the start.
pub fn Performance.time_of(self, round: Size, pulse: Size) -> F64 {
  F64(round) * @round_seconds() + F64(pulse - @score.from) * @pulse_seconds
}

pub fn Performance.cues(self) -> List<Cue> {
  var cues = List<Cue>()
  for round in 0..@rounds {
    for tap in @score.taps {
      cues.push(Cue { at: @time_of(round, tap.start), sound: :tap(tap.strike) })
    }

    for note in @score.notes {
      milliseconds = (F64(note.length) * @pulse_seconds * 1000.0).round().to_int()
        else panic("the note is too long")
      cues.push(Cue {
        at: @time_of(round, note.start),
        sound: :note(note.voice, note.pitch, milliseconds),
      })
    }
  }

  cues
}

// The place in the routine that has been reached at this time, unless that's before or after it.
fn Performance.pulse_at(self, time: F64) -> F64? {
  if not (0.0 <= time < @seconds()) { return none }
  F64(@score.from) + (time % @round_seconds()) / @pulse_seconds
}

// The step that the dancer is on at this time, if she's on one.
pub fn Performance.step_at(self, time: F64) -> Size? {
  pulse = try @pulse_at(time)
  @score.taps.last_where(tap => F64(tap.start) <= pulse)?.step
}

// Where the fiddler's bow is, from -1 to 1, or none while he has nothing to play. It changes
// direction with each note.
pub fn Performance.bow_at(self, time: F64) -> F64? {
  pulse = try @pulse_at(time)
  melody = @score.notes.filter(note => note.voice == :fiddle)
  index = try melody.find_where(note => F64(note.start) <= pulse < F64(note.start + note.length))
  progress = (pulse - F64(melody[index].start)) / F64(melody[index].length)
  if index % 2 == 0 { 1.0 - 2.0 * progress } else { 2.0 * progress - 1.0 }
}
