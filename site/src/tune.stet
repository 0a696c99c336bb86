// A tune, written in a small part of the ABC notation that session players use, and the notes that
// the band plays for it.
import ./routine { Routine }

pub type Voice = fiddle | bass | guitar

// `pitch` is a MIDI number, and `start` and `length` are in pulses.
pub data Note { voice: Voice, pitch: Int, bar: Size, start: Size, length: Size }

// In the melody, C to B rise from middle C, c to b are the octave above, and a digit holds a note
// for that many pulses. `roots` has the bass note of each half bar, and `sharps` is the signature.
pub data Tune { sharps: Text, melody: Text, roots: Text }

// A routine that's shorter than the tune is given its last bars, so that the two end together.
pub fn Tune.notes(self, routine: Routine) -> List<Note> {
  melody = @melody.split('|').list()
  roots = @roots.words().list()
  skipped = melody.size - routine.bars
  var notes = List<Note>()
  for bar in 0..routine.bars {
    notes.append(@fiddle_part(melody[skipped + bar], bar, routine.meter.pulses))
    notes.append(@backing(roots[skipped + bar], bar, routine.meter.pulses))
  }

  notes
}

fn Tune.fiddle_part(self, written: Str, bar: Size, pulses: Size) -> List<Note> {
  var notes = List<Note>()
  for index, letter in written.bytes {
    if letter == ' ' or letter.is_digit() { continue }
    start = if notes.last() is some(last) { last.start + last.length } else { bar * pulses }
    length = written.bytes.get(index + 1)?.to_digit(10) else 1
    notes.push(Note { voice: :fiddle, pitch: @pitch(letter), bar, start, length })
  }

  notes
}

// Each half bar has a bass note, and then a chord on its third pulse. The chord has no third, so it
// suits major and minor tunes alike.
fn Tune.backing(self, roots: Str, bar: Size, pulses: Size) -> List<Note> {
  half = pulses / 2
  var notes = List<Note>()
  for index, letter in roots.bytes {
    root = @pitch(letter) - 12
    start = bar * pulses + index * half
    notes.push(Note { voice: :bass, pitch: root - 12, bar, start, length: half })
    for pitch in [root, root + 7, root + 12] {
      notes.push(Note { voice: :guitar, pitch, bar, start: start + 2, length: half - 2 })
    }
  }

  notes
}

fn Tune.pitch(self, letter: u8) -> Int {
  // Each semitone has a place here, and the dots are the black keys.
  semitones =
    "C.D.EF.G.A.Bc.d.ef.g.a.b".bytes.find(letter) else panic("{Char(letter)} isn't a note")
  is_sharp = @sharps.has(letter) or @sharps.lower_ascii().has(letter)
  60 + semitones + (if is_sharp { 1 } else { 0 })
}
