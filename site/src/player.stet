// The performance that's under way, and its clock.
import ./cues { Pace, Performance }
import ./routine { Meter }
import ./score { Score }
import ./speaker { Speaker }

// The dancer takes this many seconds to come to rest after the last step.
const settling_seconds = 0.4

pub var pace = Pace.steady
pub var is_muted = false
pub var performance: Performance? = none

// The seconds since the performance's first pulse, which are negative just before it.
pub var time = 0.0

pub live step = @performance?.step_at(@time)

pub action perform(score: Score, meter: Meter, rounds: Size) {
  restart if running

  planned = Performance.of(score, rounds, meter, @pace)
  delay = Speaker.play(if @is_muted { [] } else { planned.cues() })
  start = Clock.monotonic()
  @performance = planned
  @time = -delay
  while @time < planned.seconds() + settling_seconds {
    _ = await Window.next_frame()
    @time = F64((Clock.monotonic() - start).ms()) / 1000.0 - delay
  }

  @performance = none
}

pub fn stop() {
  if @performance is none { return }
  perform.stop()
  Speaker.hush()
  @performance = none
}

// A performance is planned as it begins, so one that's under way can't follow these changes.
pub fn set_pace(pace: Pace) {
  stop()
  @pace = pace
}

pub fn set_muted(is_muted: Bool) {
  stop()
  @is_muted = is_muted
}
