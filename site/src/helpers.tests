import test_tabs { BrowserTab, css }
import ./cues { Cue }
import ./speaker { Speaker }

// Types each of these words, and presses Enter after it.
pub fn enter(tab: BrowserTab, words: Str) {
  for word in words.words() {
    tab.type("Next word", word)
    tab.press("enter")
  }
}

pub fn choose(tab: BrowserTab, title: Str) {
  tab.click("Dances")
  tab.click(css("dialog li button", showing: title))
}

// Divides and stresses the word that's in a teaching dialog, as it's marked here.
pub fn mark(tab: BrowserTab, marked: Str) {
  var start = 0
  for syllable in marked.split('-') {
    if start > 0 { tab.click(css("#gap-{start}")) }
    if syllable[0] is 'A'..='Z' { tab.click(css("#part-{start}")) }
    start += syllable.size
  }
}

// Teaches each of these marked words in My words.
pub fn teach(tab: BrowserTab, words: Str) {
  tab.click("My words")
  for marked in words.words() {
    tab.type("Word to teach", marked.replace("-", "").lower_ascii())
    mark(tab, marked)
    tab.click("Keep it")
  }

  tab.click("Close")
}

pub fn remove_button(marked: Str) -> Text { css("[aria-label^='Remove {marked} (']") }

// Removes each of these marked words in My words.
pub fn remove_words(tab: BrowserTab, words: Str) {
  tab.click("My words")
  for marked in words.words() { tab.click(remove_button(marked)) }
  tab.click("Close")
}

// What My words lists, while it's open.
pub fn listed_as_taught(tab: BrowserTab) -> Text {
  tab.texts(css(".taught .word")).map(word => word.replace(" ", "-")).join(" ")
}

// What My words lists.
pub fn my_words(tab: BrowserTab) -> Text {
  tab.click("My words")
  listed = listed_as_taught(tab)
  tab.click("Close")
  listed
}

// The syllables that are laid on the sheet.
pub fn laid(tab: BrowserTab) -> Text { tab.texts(css(".sheet .laid")).join(" ") }

// The marks on the sheet's taught words, each after its word's first syllable.
pub fn marked_on_sheet(tab: BrowserTab) -> List<Text> {
  tab.texts(css(".step:has(.laid ~ .whose)"))
}

pub fn prompt(tab: BrowserTab) -> Text { tab.texts(css(".prompt .line [role=status]")).join(" ") }

// What the sheet says of words that are waiting.
pub fn waiting(tab: BrowserTab) -> Text { tab.texts(css(".prompt .waiting")).join(" ") }

// A word in the list, by how it's marked.
pub fn chip(marked: Str) -> Text { css("[role=option] [aria-label='{marked}']") }

pub data SilentSpeaker {}

pub SilentSpeaker is Speaker {
  fn play(self, _cues: [Cue]) -> F64 { 0.0 }

  fn hush(self) {}
}
