pub fn word(marked: Str) -> Word { Word.read(marked) else panic("{marked} isn't a marked word") }

test "capitals mark the stressed syllables" {
  banana = word("ba-NA-na")
  expect banana.spelling == "banana"
  expect banana.syllables == ["ba", "na", "na"]
  expect banana.stresses == [:light, :heavy, :light]
  expect banana.first_letter() == 'b' and banana.last_letter() == 'a'
}

test "a word is written as it was read" {
  marked = each("a", "DRUM", "AL-li-GA-tor", "re-CORD")
  expect word(marked).marked() == marked
}

test "a badly marked word is refused" {
  expect Word.read(each("", "-", "BUT--ter", "BUT-", "But-ter", "o'CLOCK", "ca-FÉ")) is none
}
