import ./cues { Pace }
import ./dances { Dance }
import ./score

fn shown(dance: Dance, pace: Pace) -> Performance {
  Performance.of(score.of_steps(dance.routine()), 2, dance.meter, pace)
}

test "as each tap sounds, that end of a shoe is on the floor, and its other end is well off it" {
  performance = shown(each(Dance.all), each(Pace.all))
  for cue in performance.cues() {
    :tap(strike) = cue.sound else continue
    pose = during(performance, cue.at + 0.001)
    leg = [pose.left, pose.right].max_by(it => it.flash?.1 else 0.0) else panic("she has two legs")
    expect leg.flash?.0 == strike
    expect leg.end_for(strike).y.abs() < 0.01
    expect leg.end_for(if strike == :heel { :toe } else { :heel }).y < -20.0
  }
}

test "she always has a foot on the floor, and never one through it" {
  performance = shown(each(Dance.kesh, :spear), each(Pace.all))
  for frame in -20..900 {
    pose = during(performance, F64(frame) / 61.0)
    soles = [pose.left, pose.right].map(leg => max(leg.end_for(:heel).y, leg.end_for(:toe).y))
    expect max(soles[0], soles[1]).abs() < 0.01
  }
}

test "she is at rest before and after" {
  performance = shown(:kesh, :steady)
  expect during(performance, each(-1.0, performance.seconds() + 1.0)) == at_rest()
}
