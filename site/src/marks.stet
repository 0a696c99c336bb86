// The signs for heavy and light, which the steps and the words share.
import ./word { Stress }

pub view Mark(stress: Stress) {
  <span class="mark" data-stress={stress.name} aria-hidden="true"></span>
}

pub fn capital(letter: u8) -> Text { "{Char(letter)}".upper_ascii() }
