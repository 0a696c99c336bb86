// What the game says to the player.
import ./chain { Chain, Refusal }
import ./lexicon { Objection }
import ./marks { capital }
import ./word { Word }

pub const started_over = "You’ve started over. That can be undone."
pub const progress_lost = "Your saved progress couldn’t be read, so you’re starting afresh."

pub const progress_gone_back =
  "Your saved progress couldn’t be read, so you’re going on from what this tab had."

pub const taught_lost = "Your taught words couldn’t be read, so My words is starting afresh."

pub const taught_gone_back =
  "Your taught words couldn’t be read, so you’re going on from what this tab had."

const how_to_get_back = "Teaching it again brings the waiting words back. "
  + "Laying another word, taking one back or starting over gives them up."

pub const nothing_to_teach = "Type the word first."

pub const only_letters =
  "A word can have only the letters A to Z. Accents on vowels, ç and ñ are fine too."

pub fn next_move(chain: Chain) -> Text {
  if chain.is_complete() { return "Every step has its syllable." }
  letter = chain.next_letter()
    else return "Pick any word whose stresses match the first steps. It helps to say it aloud."
  steps = chain.steps_left().with_noun("step", "steps")
  "Now a word that starts with {capital(letter)}, with {steps} to go."
}

pub fn why_not(word: Word, refusal: Refusal) -> Text {
  match refusal {
    :wrong_letter(needed) => "{word.marked()} doesn’t start with {capital(needed)}."
    :too_long(left) => {
      steps = if left == 1 { "1 step is" } else { "{left} steps are" }
      "{word.marked()} has {word.length()} syllables, and only {steps} left."
    }
    :clash(index) => {
      fault = match word.stresses[index] {
        :heavy => "is stressed, but its step is light"
        :light => "is unstressed, but its step is heavy"
      }

      "{word.marked()} doesn’t fit: “{word.marked_syllable(index)}” {fault}."
    }
    :unlisted => not_listed(word.marked())
  }
}

pub fn said_the_other_way(picked: Word, used: Word) -> Text {
  "{picked.marked()} doesn’t fit, but it can also be said {used.marked()}, which does."
}

pub fn not_listed(typed: Str) -> Text { "“{typed}” isn’t in the word list." }

pub fn hint(word: Word) -> Text { "Try {word.marked()}. The dance can be finished from there." }

pub fn dead_end(chain: Chain) -> Text {
  steps = if chain.steps_left() == 1 { "last step" } else { "remaining {chain.steps_left()} steps" }
  letter = chain.next_letter() else return "No chain of listed words can fill these steps."
  "No chain of listed words can fill the {steps}, starting from {capital(letter)}."
}

pub fn taught(word: Word) -> Text { "{word.marked()} is now in My words." }

pub fn removed(word: Word, dances: Size) -> Text {
  said = "{word.marked()} was removed from My words."
  match dances {
    0 => said
    1 => "{said} It was laid in 1 dance, which now stops before it."
    else => "{said} It was laid in {dances} dances, which now stop before it."
  }
}

pub fn stops_before(word: Word) -> Text {
  "This dance stops before {word.marked()}, which is no longer in My words. {how_to_get_back}"
}

pub fn taught_anyway(word: Word, refusal: Refusal) -> Text {
  "{why_not(word, refusal)} It’s kept in My words."
}

pub fn why_not_taught(word: Word, objection: Objection) -> Text {
  match objection {
    :too_many_syllables =>
      "That has {word.length()} syllables, and a word can have {lexicon.most_syllables} at most."
    :long_syllable(index) => {
      syllable = word.syllables[index]
      "“{syllable}” has {syllable.size} letters, and a syllable can have {lexicon.most_letters} at most."
    }
    :no_stress => "A word of two or more syllables needs at least one that’s stressed."
    :same_beats(listed) => "{listed.marked()} is already listed, with the same beats."
    :has_two(first, second) =>
      "“{word.spelling}” has two pronunciations already, {first.marked()} and {second.marked()}."
    :full => "You’ve taught {lexicon.most_taught} pronunciations, and there’s no room for more."
  }
}

pub fn silver_at_most(taught_words: [Word]) -> Text {
  named = taught_words.map(word => word.marked()).join(", ")
  "A dance with a taught word ({named}) wins silver at most"
}
