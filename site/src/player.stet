// The performance that's under way, and its clock.
import json { Json }
import storage
import ./cues { Pace, Performance }
import ./routine { Routine }
import ./score { Score }
import ./speaker { Speaker }

// The dancer takes this many seconds to come to rest after the last step.
const settling_seconds = 0.4

data Settings { pace: Pace = :steady, is_muted: Bool = false }
Settings is Json

// A performance is planned as it begins, so a change to these stops it, whichever tab makes it.
live settings = storage.slot("settings", Settings {}, on.outside_change: stop())
pub live pace = @settings.value.pace
pub live is_muted = @settings.value.is_muted

var routine: Routine? = none
pub var performance: Performance? = none

// The seconds since the performance's first pulse, which are negative just before it.
pub var time = 0.0

live step = @performance?.step_at(@time)

// The step that the dancer is on, if it's this routine that she's dancing.
pub fn step_in(routine: Routine) -> Size? {
  if @routine == routine { @step } else { none }
}

pub action perform(score: Score, routine: Routine, rounds: Size) {
  restart if running

  planned = Performance.of(score, rounds, routine.meter, @pace)
  delay = Speaker.play(if @is_muted { [] } else { planned.cues() })
  start = Clock.monotonic()
  @routine = routine
  @performance = planned
  @time = -delay
  while @time < planned.seconds() + settling_seconds {
    _ = await Window.next_frame()
    @time = F64((Clock.monotonic() - start).ms()) / 1000.0 - delay
  }

  @performance = none
}

pub fn stop() {
  if @performance is none { return }
  perform.stop()
  Speaker.hush()
  @performance = none
}

pub fn set_pace(pace: Pace) {
  stop()
  @settings.change(it => it.pace = pace)
}

pub fn set_muted(is_muted: Bool) {
  stop()
  @settings.change(it => it.is_muted = is_muted)
}
