import ./word { word }

test "a typed word is divided and stressed by hand, and its capitals and accents don't count" {
  var lesson = Lesson(" Siobhán")
  expect lesson.word() == word("siobhan")
  lesson.toggle_division(3)
  lesson.toggle_stress(3)
  expect lesson.word() == word("sio-BHAN") and lesson.routine()?.notation() == "xX----"
  lesson.toggle_stress(0)
  lesson.toggle_stress(3)
  expect lesson.word() == word("SIO-bhan")
}

test "hyphens and spaces divide it, and apostrophes are ignored" {
  expect Lesson(each("O’-Bri-en", "o 'bri - en-")).word() == word("o-bri-en")
}

test "joined syllables take the first one's stress, and dividing them again doesn't restore the other" {
  var lesson = Lesson("bren-dan")
  lesson.toggle_stress(4)
  lesson.toggle_division(4)
  expect lesson.word() == word("brendan")
  lesson.toggle_division(4)
  expect lesson.word() == word("bren-dan")
}

test "anything but letters makes no word" {
  expect Lesson(each("", " ", "’", "-", "R2D2", "a.b", "Søren", "ŕain", "a&b", "😀")).word() is none
}

test "any number of syllables that could be taught can be heard, and nothing can't" {
  count = each(1..=7)
  expect Lesson("la ".repeat(count)).routine()?.steps.size == count
  expect Lesson("").routine() is none
}
