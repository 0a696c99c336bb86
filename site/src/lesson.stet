// A word that's being divided into syllables and marked, before it's taught.
import ./routine { Beat, Meter, Routine }
import ./typing
import ./word { Stress, Word }

// A syllable is known by the place of its first letter.
pub data Part { key start: Size, letters: Text, stress: Stress }

pub type Lesson {
  pub readonly typed: Text,
  // These may not be letters at all, which is said when the word is kept.
  pub readonly letters: List<Char>,
  // The syllables after the first start here.
  pub readonly divisions: Set<Size>,
  stressed: Set<Size>,
}

// Any hyphens or spaces divide it, as in the word field. Nothing is stressed yet.
pub fn Lesson.new(typed: Str) -> Lesson {
  var letters = List<Char>(), divisions = Set<Size>()
  for syllable in typing.syllables(typed) {
    if not letters.is_empty() { divisions.add(letters.size) }
    for letter in syllable.chars { letters.push(letter) }
  }

  Lesson { typed, letters, divisions, stressed: Set() }
}

// Starts a syllable at this letter, or joins the one that starts there to the one before.
pub fn Lesson.toggle_division(edit self, at: Size) {
  toggle(edit @divisions, at)
  _ = @stressed.swap_remove(at)
}

pub fn Lesson.toggle_stress(edit self, start: Size) { toggle(edit @stressed, start) }

fn toggle(edit places: Set<Size>, place: Size) {
  if places.has(place) { _ = places.swap_remove(place) } else { places.add(place) }
}

pub fn Lesson.parts(self) -> List<Part> {
  var parts = List<Part>()
  for at, letter in @letters {
    if at == 0 or @divisions.has(at) {
      parts.push(Part {
        start: at,
        letters: "",
        stress: if @stressed.has(at) { :heavy } else { :light },
      })
    }

    parts[parts.size - 1].letters.push_char(letter)
  }

  parts
}

pub fn Part.marked(self) -> Text {
  if @stress == :heavy { @letters.upper_ascii() } else { @letters }
}

// It's none if there are no letters, or anything else is among them.
pub fn Lesson.word(self) -> Word? { Word.read(@parts().map(part => part.marked()).join("-")) }

// A step for each syllable, with the last held to the end of its bar.
pub fn Lesson.routine(self) -> Routine? {
  steps = @parts().map(part => if part.stress == :heavy { Beat.heavy } else { Beat.light })
  Routine.of(:jig, steps + List.filled((-steps.size).floor_mod(Meter.jig.pulses), Beat.hold))
}
