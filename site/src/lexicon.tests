import ./word { word }

// A lexicon of these built-in words and these taught ones.
pub fn lexicon_of(built_in: Str, taught: Str = "") -> Lexicon {
  var lexicon = Lexicon(Frozen.of(built_in.words().list().map(word)))
  for marked in taught.words() {
    lexicon.teach(word(marked)) catch _ { panic("{marked} can't be taught") }
  }

  lexicon
}

// As many different words as are asked for, from QAA-zo on.
pub fn invented(count: Size) -> List<Text> {
  List.filled_by(count, n => "Q{Char(u8(65 + n / 26))}{Char(u8(65 + n % 26))}-zo")
}

const few = "AD-dress ad-DRESS BUT-ter"

test "a word that breaks a rule is refused for that reason, and changes nothing" {
  (marked, objection) = each(
    ("A-b-c-d-e-f-g", Objection.too_many_syllables),
    ("A-abcdefghijk", :long_syllable(1)),
    ("bren-dan", :no_stress),
    ("BUTT-er", :same_beats(word("BUT-ter"))),
    ("RUTH", :same_beats(word("RUTH"))),
    ("AD-DRESS", :has_two(word("AD-dress"), word("ad-DRESS"))),
    ("e-H", :has_two(word("eh"), word("EH"))),
  )

  var lexicon = lexicon_of(few, "RUTH eh EH")
  lexicon.teach(word(marked)) catch found {
    expect found == objection and lexicon == lexicon_of(few, "RUTH eh EH")
    return
  }

  panic("{marked} was taught")
}

test "a word may be as long as the rules allow, unstressed, or a built-in word's second" {
  marked = each("A-b-c-d-e-f", "ABCDEFGHIJ", "eh", "but-TER", "mc-CAR-thy")
  lexicon = lexicon_of(few, marked)
  expect lexicon.list.has(word(marked)) and lexicon.is_taught(word(marked))
  expect not lexicon.is_taught(word("BUT-ter"))
}

test "a built-in pronunciation and a taught one leave no room for a third" {
  var lexicon = lexicon_of(few, "but-TER")
  expect lexicon.teach(word("BUT-TER")) fails :has_two(_, _)
}

test "500 pronunciations can be taught, and no more" {
  built_in = lexicon_of(few).built_in
  var lexicon = Lexicon.read(built_in, invented(499)) else panic("they were refused")
  lexicon.teach(word("RUTH"))
  expect lexicon.teach(word("eh")) fails :full
  expect Lexicon.read(built_in, invented(501)) is none
}

test "marked words are read only if they could all be taught" {
  built_in = lexicon_of(few).built_in
  expect Lexicon.read(built_in, ["RUTH", "eh"]) == lexicon_of(few, "RUTH eh")
  expect Lexicon.read(built_in, ["RUTH", each("R2D2", "", "RUTH", "BUT-ter", "bren-dan")]) is none
}

test "removing takes just that pronunciation, and never a built-in one" {
  (marked, left) = each(
    ("RUTH", "but-TER ruth"),
    ("ruth", "RUTH but-TER"),
    ("but-TER", "RUTH ruth"),
    ("BUT-ter", "RUTH but-TER ruth"),
    ("BUTT-er", "RUTH but-TER ruth"),
  )

  var lexicon = lexicon_of(few, "RUTH but-TER ruth")
  lexicon.remove(word(marked))
  expect lexicon == lexicon_of(few, left) and lexicon.marked_words().join(" ") == left
}

test "a removed pronunciation leaves room for itself, or for another of its word" {
  var lexicon = lexicon_of(few, "RUTH ruth")
  lexicon.remove(word("ruth"))
  marked = each("ruth", "RU-th")
  lexicon.teach(word(marked))
  expect lexicon == lexicon_of(few, "RUTH {marked}")
}
