// How a typed word is read, wherever it's typed.
import unicode

// Whether this is a mark that makes no difference to the letter before it.
table is_accent(letter: Char, mark: Char) -> Bool {
  'a' or 'e' or 'i' or 'o' or 'u' or 'y' | '\u{300}'..='\u{36f}' => true
  'c'                                    | '\u{327}'             => true  // ç
  'n'                                    | '\u{303}'             => true  // ñ
  _                                      | _                     => false
}

// What has been typed, without any capitals, accents or apostrophes.
fn plain(typed: Str) -> Text {
  var kept = ""
  var previous: Char = ' '
  for char in unicode.nfd(typed).lower_ascii().chars {
    if is_accent(previous, char) { continue }
    if char is not '\'' | '‘' | '’' { kept.push_char(char) }
    previous = char
  }

  kept
}

// The same, divided at its spaces and hyphens.
pub fn syllables(typed: Str) -> List<Text> {
  plain(typed).replace("-", " ").words().list().map(part => Text(part))
}
