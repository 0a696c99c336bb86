import test_tabs { BrowserTab, css }
import ./cues { Cue }
import ./speaker { Speaker }

// Types each of these words, and presses Enter after it.
pub fn enter(tab: BrowserTab, words: Str) {
  for word in words.words() {
    tab.type("Next word", word)
    tab.press("enter")
  }
}

pub fn choose(tab: BrowserTab, title: Str) {
  tab.click("Dances")
  tab.click(css("dialog li button", showing: title))
}

// The syllables that are laid on the sheet.
pub fn laid(tab: BrowserTab) -> Text { tab.texts(css(".sheet .laid")).join(" ") }

pub fn prompt(tab: BrowserTab) -> Text { tab.texts(css(".prompt [role=status]")).join(" ") }

// A word in the list, by how it's marked.
pub fn chip(marked: Str) -> Text { css("[role=option] [aria-label='{marked}']") }

pub data SilentSpeaker {}

pub SilentSpeaker is Speaker {
  fn play(self, _cues: [Cue]) -> F64 { 0.0 }

  fn hush(self) {}
}
