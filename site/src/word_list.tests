import ./word { word }

test "the list is in alphabetical order, and has words for every letter" {
  list = load()
  expect list.size > 2000
  for i in 1..list.size { expect list[i - 1].spelling <= list[i].spelling }
  for letter in "abcdefghijklmnopqrstuvwxyz".bytes {
    expect list.any(listed => listed.first_letter() == letter)
  }
}

test "a word has one pronunciation, or two whose stresses differ" {
  list = load()
  for i in 2..list.size { expect list[i - 2].spelling != list[i].spelling }
  for i in 1..list.size {
    if list[i - 1].spelling == list[i].spelling { expect list[i - 1].stresses != list[i].stresses }
  }
}

test "the two halves of an entry are spelled alike" {
  for entry in "{first_words} {later_words}".words() {
    (first, some(second)) = entry.cut('/') else continue
    expect word(first).spelling == word(second).spelling
  }
}

test "only a word of one syllable can go without a stress" {
  for listed in load() { expect listed.length() == 1 or listed.stresses.has(:heavy) }
}

test "both of a word's pronunciations are listed" {
  (spelling, ways) =
    each(("record", "REC-ord re-CORD"), ("family", "FAM-ily FAM-i-ly"), ("banana", "ba-NAN-a"))
  expect load().filter(way => way.spelling == spelling).map(way => way.marked()).join(" ") == ways
}

test "a word that was given a second pronunciation keeps its first, which alone counts for par" {
  list = load()
  entries = "THIR-TEEN/thir-TEEN FIF-TEEN/fif-TEEN SIX-TEEN/six-TEEN NINE-TEEN/nine-TEEN HOME-MADE/home-MADE "
    + "NORTH-EAST/north-EAST NORTH-WEST/north-WEST UP-STAIRS/up-STAIRS its/ITS per/PER than/THAN"
  for entry in entries.words() {
    ways = entry.split('/').list().map(word)
    expect list.filter(way => way.spelling == ways[0].spelling) == ways
    expect for_par().filter(way => way.spelling == ways[0].spelling) == ways[..1]
  }
}

test "at least 500 everyday words were added, and none counts for par" {
  (list, first) = (load(), for_par())
  expect Set.of(list.map(way => way.spelling)).size
    >= Set.of(first.map(way => way.spelling)).size + 500
  named = "MOTH-er FA-ther BA-by HOUSE PEO-ple FRIEND DANC-ing SHOES GOOD RED SEE VER-y FOUR-TEEN four-TEEN"
  for marked in named.words() {
    expect list.has(word(marked)) and not first.has(word(marked))
  }
}

// A change to these could change a par, and with it the medal of a dance that's saved.
test "par's words are as many and as long as they've always been" {
  expect for_par().size == 2372 and for_par().sum(way => way.length()) == 5445
}
