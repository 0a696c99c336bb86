// A tune, written in a small part of the ABC notation that session players use, and the notes that
// the band plays for it.
import ./routine { Meter, Routine, lies_in_bar }

pub type Voice = fiddle | bass | guitar

// `pitch` is a MIDI number, and `start` and `length` are in pulses.
pub data Note { voice: Voice, pitch: Int, bar: Size, start: Size, length: Size }

// In the melody, C to B rise from middle C, c to b are the octave above, and a digit holds a note
// for that many pulses. `roots` has the bass note of each half bar, and `sharps` is the signature.
pub data Tune { sharps: Text, melody: Text, roots: Text }

// Whether each note lies in the bar of the routine that it names, and the fiddle is never silent.
pub spec fn accompanies(notes: [Note], routine: Routine) -> Bool {
  (every note in notes {
    note.bar < routine.bars and lies_in_bar(note.start, note.length, note.bar, routine.meter)
  }) and has_melody(notes, 0, routine.bars * routine.meter.pulses)
}

// Whether the fiddle is sounding on every pulse from `from` until `to`.
pub spec fn has_melody(notes: [Note], from: Int, to: Int) -> Bool {
  every pulse in from..to {
    any note in notes { is_bowed_at(note, pulse) }
  }
}

spec fn is_bowed_at(note: Note, pulse: Int) -> Bool {
  note.voice == :fiddle and note.start <= pulse < note.start + note.length
}

// Whether the tune has at least this many bars, and each is a full bar of this meter.
pub fn Tune.suits(self, meter: Meter, bars: Size) -> Bool {
  melody = @melody.split('|').list()
  roots = @roots.words().list()
  bars <= melody.size == roots.size
    and melody.all(written => is_full_bar(written, meter))
    and roots.all(pair => pair.size == 2)
}

fn is_full_bar(written: Str, meter: Meter) -> Bool {
  claim result == (pulses_before(written, written.size) == meter.pulses)

  var pulses = 0
  for index in 0..written.size { pulses += length_at(written, index) }
  pulses == meter.pulses
}

// How many pulses the note at this place in a bar takes. It's 0 if what's there isn't a note.
fn length_at(written: [u8], index: Int) -> Size {
  letter = written.get(index) else return 0
  if letter == ' ' or letter.is_digit() { return 0 }
  written.get(index + 1)?.to_digit(10) else 1
}

spec fn pulses_before(written: [u8], end: Int) -> Int {
  range_list(0, end).sum(index => Int(length_at(written, index)))
}

// A routine that's shorter than the tune is given its last bars, so that the two end together.
pub fn Tune.notes(self, routine: Routine) -> List<Note> {
  require @suits(routine.meter, routine.bars)
  claim accompanies(result, routine)

  melody = @melody.split('|').list()
  roots = @roots.words().list()
  skipped = melody.size - routine.bars
  var notes = List<Note>()
  for bar in 0..routine.bars {
    notes.append(@fiddle_part(melody[skipped + bar], bar, routine.meter))
    notes.append(@backing(roots[skipped + bar], bar, routine.meter))
  }

  notes
}

fn Tune.fiddle_part(self, written: Str, bar: Size, meter: Meter) -> List<Note> {
  proved require is_full_bar(written, meter)
  claim every note in result {
    note.bar == bar and lies_in_bar(note.start, note.length, bar, meter)
  }

  claim has_melody(result, bar * meter.pulses, (bar + 1) * meter.pulses)

  var notes = List<Note>(), start = bar * meter.pulses
  for index, letter in written.bytes {
    invariant start == bar * meter.pulses + pulses_before(written, index)
    invariant every note in notes {
      note.bar == bar and bar * meter.pulses <= note.start < note.start + note.length <= start
    }

    invariant has_melody(notes, bar * meter.pulses, start)

    length = length_at(written, index)
    if length == 0 { continue }
    notes.push(Note { voice: :fiddle, pitch: @pitch(letter), bar, start, length })
    start += length
  }

  notes
}

// Each half bar has a bass note, and then a chord on its third pulse. The chord has no third, so it
// suits major and minor tunes alike.
fn Tune.backing(self, roots: Str, bar: Size, meter: Meter) -> List<Note> {
  proved require roots.size == 2
  claim every note in result {
    note.bar == bar and lies_in_bar(note.start, note.length, bar, meter)
  }

  half = meter.pulses / 2
  var notes = List<Note>()
  for index, letter in roots.bytes {
    root = @pitch(letter) - 12
    start = bar * meter.pulses + index * half
    notes.push(Note { voice: :bass, pitch: root - 12, bar, start, length: half })
    for pitch in [root, root + 7, root + 12] {
      notes.push(Note { voice: :guitar, pitch, bar, start: start + 2, length: half - 2 })
    }
  }

  notes
}

fn Tune.pitch(self, letter: u8) -> Int {
  // Each semitone has a place here, and the dots are the black keys.
  semitones =
    "C.D.EF.G.A.Bc.d.ef.g.a.b".bytes.find(letter) else panic("{Char(letter)} isn't a note")
  is_sharp = @sharps.has(letter) or @sharps.lower_ascii().has(letter)
  60 + semitones + (if is_sharp { 1 } else { 0 })
}
