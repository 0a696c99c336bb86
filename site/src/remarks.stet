// What's said under the sheet about the last move. It lasts until the next, or until it's untrue.
import ./advice
import ./word { Word }

pub type Remark = note(text: Text) | refusal(why: Text) | hint(text: Text) | taught(word: Word)

pub fn Remark.text(self) -> Text {
  match self {
    :note(text) | :refusal(text) | :hint(text) => text
    :taught(word) => advice.taught(word)
  }
}

pub var latest: Remark? = none

pub fn say(remark: Remark) { @latest = remark }

pub fn clear() { @latest = none }

// Takes up a change to the listed words.
pub fn relist(list: [Word]) {
  match @latest else return {
    :refusal(_) => clear()
    :taught(word) => if not list.has(word) { clear() }
    :note(_) | :hint(_) => {}
  }
}

// A hint is in the word field too, so it's the picker that says when one is withdrawn.
pub fn withdraw_hint() {
  if @latest is some(:hint(_)) { clear() }
}
