// The medal that a finished dance is given. None of this limits which words may be laid.
import ./word { Word }

pub table Medal | label: Str {
  bronze        | "Bronze"
  silver        | "Silver"
  gold          | "Gold"
}

pub data Verdict { is_within_par: Bool, has_no_repeats: Bool, is_unaided: Bool }

// Par allows one spare word for every two bars, over the fewest that could fill the routine.
pub fn par_for(fewest: Size, bars: Size) -> Int { fewest + bars.ceil_div(2) }

pub fn verdict(words: [Word], par: Int, is_hinted: Bool) -> Verdict {
  Verdict {
    is_within_par: words.size <= par,
    has_no_repeats: Set.of(words.map(word => word.spelling)).size == words.size,
    is_unaided: not is_hinted,
  }
}

pub fn Verdict.medal(self) -> Medal {
  match [@is_within_par, @has_no_repeats, @is_unaided].count(is_met => is_met) {
    3 => :gold
    2 => :silver
    else => :bronze
  }
}
