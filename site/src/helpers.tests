// What the page's tests share. A helper that only builds a value, such as `word` or `chain_of`, is
// in the tests of that value's own file.
import json { Json }
import test_tabs { BrowserTab, css }
import ./cues { Cue }
import ./speaker { Speaker }

pub const kesh_link = "/?dance=kesh&words=BUT-ter-fly.YES-ter-day.YO-del-er.RAIN"

// These aren't the program's own types, so that the tests notice if it stops reading what was
// saved.
data SavedAttempt is Json { words: List<Text>, best: Text? }
data SavedProgress is Json { current: Text?, attempts: Map<Text, SavedAttempt> }
data SavedWords is Json { words: List<Text> }

// The text that's saved for a player who has these marked words on the dance with this key.
pub fn saved_progress(key: Str, words: Str, best: Text? = none, current: Text? = none) -> Text {
  var attempts = Map<Text, SavedAttempt>()
  attempts[key] = SavedAttempt { words: texts(words), best }
  json.encode(SavedProgress { current, attempts })
}

// Saves these words as if another tab had taught them.
pub fn store_taught(tab: BrowserTab, words: [Text], is_heard: Bool = true) {
  tab.store(:local, "taught", json.encode(SavedWords { words }), is_heard: is_heard)
}

pub fn texts(words: Str) -> List<Text> { words.words().list().map(word => Text(word)) }

// Types each of these words, and presses Enter after it.
pub fn enter(tab: BrowserTab, words: Str) {
  for word in words.words() {
    tab.type("Next word", word)
    tab.press("enter")
  }
}

pub fn choose(tab: BrowserTab, title: Str) {
  tab.click("Dances")
  tab.click(css("dialog li button", showing: title))
}

// Divides and stresses the word that's in a teaching dialog, as it's marked here.
pub fn mark(tab: BrowserTab, marked: Str) {
  var start = 0
  for syllable in marked.split('-') {
    if start > 0 { tab.click(css("#gap-{start}")) }
    if syllable[0] is 'A'..='Z' { tab.click(css("#part-{start}")) }
    start += syllable.size
  }
}

// Teaches each of these marked words in My words.
pub fn teach(tab: BrowserTab, words: Str) {
  tab.click("My words")
  for marked in words.words() {
    tab.type("Word to teach", marked.replace("-", "").lower_ascii())
    mark(tab, marked)
    tab.click("Keep it")
  }

  tab.click("Close")
}

// Types a word, and teaches it by Teach it.
pub fn teach_it(tab: BrowserTab, marked: Str) {
  enter(tab, marked.replace("-", "").lower_ascii())
  tab.click("Teach it")
  mark(tab, marked)
  tab.click("Keep it")
}

pub fn remove_button(marked: Str) -> Text { css("[aria-label^='Remove {marked} (']") }

// Removes each of these marked words in My words.
pub fn remove_words(tab: BrowserTab, words: Str) {
  tab.click("My words")
  for marked in words.words() { tab.click(remove_button(marked)) }
  tab.click("Close")
}

// What My words lists, while it's open.
pub fn listed_as_taught(tab: BrowserTab) -> Text {
  tab.texts(css(".taught .word")).map(word => word.replace(" ", "-")).join(" ")
}

// What My words lists.
pub fn my_words(tab: BrowserTab) -> Text {
  tab.click("My words")
  listed = listed_as_taught(tab)
  tab.click("Close")
  listed
}

// The steps that a bar shows, with X for a heavy one and x for a light one.
pub fn steps_in(tab: BrowserTab, bar: Int) -> Text {
  steps = ".sheet .bar:nth-child({bar}) .step"
  signs = List.filled_by(tab.count(css(steps)), index => {
    mark = css("{steps}:nth-of-type({index + 1}) .mark")
    if tab.attribute(mark, "data-stress") == "heavy" { "X" } else { "x" }
  })

  signs.join("")
}

// The syllables that are laid on the sheet.
pub fn laid(tab: BrowserTab) -> Text { tab.texts(css(".sheet .laid")).join(" ") }

// The marks on the sheet's taught words, each after its word's first syllable.
pub fn marked_on_sheet(tab: BrowserTab) -> List<Text> {
  tab.texts(css(".step:has(.laid ~ .whose)"))
}

pub fn prompt(tab: BrowserTab) -> Text { tab.texts(css(".prompt .line [role=status]")).join(" ") }

// What the sheet says of words that are waiting.
pub fn waiting(tab: BrowserTab) -> Text { tab.texts(css(".prompt .waiting")).join(" ") }

// What it should say while they wait for this one.
pub fn stops_before(marked: Str) -> Text {
  "This dance stops before {marked}, which is no longer in My words. "
    + "Teaching it again brings the waiting words back. "
    + "Laying another word, taking one back or starting over gives them up."
}

// A word in the list, by how it's marked.
pub fn chip(marked: Str) -> Text { css("[role=option] [aria-label='{marked}']") }

pub data SilentSpeaker {}

pub SilentSpeaker is Speaker {
  fn play(self, _cues: [Cue]) -> F64 { 0.0 }

  fn hush(self) {}
}

pub fn last_played() -> List<Cue> { Speaker.play.calls.last()?.args.cues else [] }

// The taps that were last played, with X for a heel and x for a toe.
pub fn taps() -> Text {
  signs = last_played().filter_map(cue => match cue.sound {
    :tap(:heel) => some("X")
    :tap(:toe) => some("x")
    :note(_, _, _) => none
  })

  signs.join("")
}
