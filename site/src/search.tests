import random
import ./chain { chain_of }
import ./lexicon { lexicon_of }
import ./word { Stress, word }
import ./word_list

const listed = "AP-ple DOOR RAIN REC-ord re-CORD re-CORD-er rhi-NOC-er-os"

fn found(search: Search, chain: Chain, taught: Str = "") -> Text {
  search.results(lexicon_of(listed, taught: taught), chain).map(it => it.marked()).join(" ")
}

test "the first word is browsed by any letter, and the rest by the last word's" {
  expect found(Search {}, chain_of("XxXx")) == "AP-ple"
  expect found(Search { opening_letter: 'd' }, chain_of("XxXx")) == "DOOR"
  expect found(Search {}, chain_of("XxXx", "DOOR"))
    == "RAIN REC-ord re-CORD re-CORD-er rhi-NOC-er-os"
}

test "the filters narrow the list by length and by fit" {
  chain = chain_of("XxXx", "DOOR")
  expect found(Search { length: :one }, chain) == "RAIN"
  expect found(Search { length: :two }, chain) == "REC-ord re-CORD"
  expect found(Search { length: :three }, chain) == "re-CORD-er"
  expect found(Search { length: :longer }, chain) == "rhi-NOC-er-os"
  expect found(Search { only_fitting: true }, chain) == "re-CORD re-CORD-er"
}

test "typing ignores the filters, and puts the pronunciation that fits first" {
  search = Search { typed: " Re-cord", length: :one, only_fitting: true }
  expect found(search, chain_of("XxXx", "DOOR")) == "re-CORD REC-ord re-CORD-er"
  expect found(search, chain_of("XXxx", "DOOR")) == "REC-ord re-CORD re-CORD-er"
}

test "any listed word that fits comes first, if it's typed as it's marked" {
  set_time_limit(2m)
  lexicon = Lexicon(Frozen.of(word_list.load()))

  // These steps leave room for a longer pronunciation, or a longer word.
  spare_steps: List<Stress> = [each(Stress.all), :light]
  for wanted in lexicon.list {
    chain = Chain(wanted.stresses + spare_steps)
    expect Search { typed: wanted.marked() }.results(lexicon, chain).first() == wanted
  }
}

// Each letter's accented forms. Some keyboards send the accent after the letter, as in the last
// ones.
table Letter | forms: Str {
  a          | "á à â ä ã å ā Á À Â Ä Ã Å Ā a\u{301} A\u{308}"
  c          | "ç Ç c\u{327}"
  e          | "é è ê ë ē ě ế É È Ê Ë Ē e\u{301} E\u{300}"
  i          | "í ì î ï ī Í Ì Î Ï Ī İ i\u{308}"
  n          | "ñ Ñ n\u{303}"
  o          | "ó ò ô ö õ ō ő Ó Ò Ô Ö Õ Ō o\u{302}"
  u          | "ú ù û ü ū ů Ú Ù Û Ü Ū u\u{308}"
  y          | "ý ÿ Ý Ÿ y\u{301}"
}

test "any listed word is found, in the way that it's marked, whatever accents it's typed with" {
  set_time_limit(2m)
  var chance = random.new(1)
  lexicon = Lexicon(Frozen.of(word_list.load()))
  for wanted in lexicon.list {
    var typed = ""
    for plain in wanted.marked().lower_ascii().chars {
      forms = (Letter.from_name("{plain}")?.forms else "{plain}").words().list().map(it => Text(it))
      typed.add(forms[chance.below(forms.size)])
    }

    chain = Chain(wanted.stresses + [Stress.light, :light])
    expect Search { typed }.results(lexicon, chain).first() == wanted
  }
}

test "no other letter or sign counts as a plain one, or as nothing" {
  expect found(
    Search { typed: each("ŕain", "raiń", "ra\u{456}n", "rain!", "\u{301}") },
    chain_of("X"),
  ) == ""
}

test "an apostrophe is ignored, whether it's straight or curly" {
  typed = each("d'oor", "D’oor", "‘door’", "do''or")
  expect found(Search { typed }, chain_of("X")) == "DOOR"
}

test "taught words take their places in the list, and pass through its filters" {
  (chain, taught) = (chain_of("XxXx", "DOOR"), "RUTH ra-JEEV BREN-dan")
  expect found(Search { length: :one }, chain, taught: taught) == "RAIN RUTH"
  expect found(Search { only_fitting: true }, chain, taught: taught) == "ra-JEEV re-CORD re-CORD-er"
  expect found(Search { typed: "b" }, chain, taught: taught) == "BREN-dan"
}

test "where both fit, the built-in pronunciation comes first unless the syllables choose the taught one" {
  (taught, typed, order) = each(
    ("DO-or", "door", "DOOR DO-or"),
    ("DO-or", "doo-r", "DOOR DO-or"),
    ("DO-or", "do or", "DO-or DOOR"),
    ("APPLE", "apple", "AP-ple APPLE"),
    ("APPLE", "APPLE ", "AP-ple APPLE"),
    ("A-pp-le", "a-pp-le", "A-pp-le AP-ple"),
    ("ap-PLE", "ap-ple", "AP-ple ap-PLE"),
    ("SE-an SEAN", "sean", "SEAN SE-an"),
  )

  expect found(Search { typed }, chain_of("Xxx"), taught: taught) == order
}

test "a taught pronunciation comes first if only it fits" {
  expect found(Search { typed: "apple" }, chain_of("XX"), taught: "APPLE") == "APPLE AP-ple"
}

test "a hinted pronunciation comes first, until something else is typed" {
  (typed, order) = each(("APPLE", "APPLE AP-ple"), ("apple", "AP-ple APPLE"))
  expect found(Search { typed, hinted: word("APPLE") }, chain_of("Xxx"), taught: "APPLE") == order
}
