// The medal that a finished dance is given. None of this limits which words may be laid.
import ./lexicon { Lexicon }
import ./word { Word }

pub table Medal | label: Str {
  bronze        | "Bronze"
  silver        | "Silver"
  gold          | "Gold"
}

pub data Verdict {
  is_within_par: Bool,
  has_no_repeats: Bool,
  is_unaided: Bool,
  has_taught_word: Bool,
}

// Par allows one spare word for every two bars, over the fewest that could fill the routine.
pub fn par_for(fewest: Size, bars: Size) -> Int { fewest + bars.ceil_div(2) }

pub fn verdict(words: [Word], par: Int, is_hinted: Bool, lexicon: Lexicon) -> Verdict {
  claim result.has_taught_word == (any word in words { lexicon.taught.has(word) })

  // Anyone could invent a word for any steps, so only built-in words win gold.
  claim every word in words {
    if lexicon.list.has(word) and result.medal() == :gold { lexicon.built_in.has(word) }
  }

  Verdict {
    is_within_par: words.size <= par,
    has_no_repeats: Set.of(words.map(word => word.spelling)).size == words.size,
    is_unaided: not is_hinted,
    has_taught_word: words.any(word => lexicon.is_taught(word)),
  }
}

pub fn Verdict.medal(self) -> Medal {
  match [@is_within_par, @has_no_repeats, @is_unaided].count(is_met => is_met) {
    3 if not @has_taught_word => :gold
    2 | 3 => :silver
    else => :bronze
  }
}
