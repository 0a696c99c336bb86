// A routine that's being made up. It always has eight bars of each meter, and shows only some, so
// that trying another length or meter loses nothing.
import json { Json }
import ./routine { Beat, Meter, Routine, most_bars }

pub type Draft { pub meter: Meter, pub bars: Bars, jig: List<Beat>, reel: List<Beat> }
  // These are also checked as a saved draft is read, so a damaged one can't break the dialog.
  claim has_every_bar(@jig, :jig) and has_every_bar(@reel, :reel)

pub Draft is Json

// Whether these beats make the longest routine, with a step at the start of each bar.
spec fn has_every_bar(beats: [Beat], meter: Meter) -> Bool {
  beats.size == most_bars * meter.pulses
    and (every pulse, beat in beats { beat != :hold or pulse % meter.pulses != 0 })
}

pub type Bars = Int where 1 <= it <= most_bars

pub fn Draft.new() -> Draft {
  Draft {
    meter: :jig,
    bars: 2,
    jig: List.filled_by(most_bars * 6, pulse => if pulse % 3 == 0 {
      Beat.heavy
    } else {
      Beat.light
    }),
    reel: List.filled_by(most_bars * 8, pulse => if pulse % 2 == 0 {
      Beat.heavy
    } else {
      Beat.light
    }),
  }
}

pub fn Draft.beats(self) -> [Beat] {
  (if @meter == :jig { @jig[..] } else { @reel[..] })[..@bars * @meter.pulses]
}

// Changes a pulse from heavy to light to held, and round again. A bar's first can't be held.
pub fn Draft.cycle(edit self, pulse: Size) {
  can_hold = pulse % @meter.pulses != 0
  edit beats = if @meter == :jig { @jig } else { @reel }
  beats[pulse] = match beats[pulse] {
    :heavy => :light
    :light if can_hold => :hold
    :light | :hold => :heavy
  }
}

pub fn Draft.routine(self) -> Routine {
  claim result.meter == @meter and result.bars == @bars

  Routine.of(@meter, @beats()) else panic("a draft's bars all begin with a step")
}
