// Where the dancer's legs are at each moment. A pose has nothing above the waist but her curls, so
// no step can move her shoulders.
//
// Each leg is worked out as if it were the one on the right, with x going outward from her middle
// and y going down from the floor.
import math { pi }
import ./cues { Performance }
import ./score { Strike }

pub data Point { x: F64, y: F64 }

// `tilt` is in degrees, and is positive when the toe points down. `flash` is the strike that has
// just landed, with how much of its spark is left.
pub data Leg { knee: Point, ankle: Point, tilt: F64, flash: (Strike, F64)? }

// `bounce` is from -1 to 1, and swings the skirt and the curls.
pub data Pose { left: Leg, right: Leg, bounce: F64 }

pub const hip = Point { x: 15.0, y: -190.0 }
const bone_length = 84.0

// The two ends of a shoe's sole, from its ankle.
const heel_end = Point { x: -9.0, y: 23.0 }
const toe_end = Point { x: 36.0, y: 23.0 }

// How far out the foot lands, how it's tilted, and how high it's lifted on the way.
table shape_of(strike: Strike) -> (F64, F64, F64) {
  :heel => (34.0, -32.0, 52.0)
  :toe  => (2.0, 48.0, 16.0)
}

data Footfall { at: F64, strike: Strike }

pub fn at_rest() -> Pose { Pose { left: standing(), right: standing(), bounce: 0.0 } }

// The feet take turns, and each is in the air for no more than the pulse before it lands.
pub fn during(performance: Performance, time: F64) -> Pose {
  var left = List<Footfall>(), right = List<Footfall>()
  for round in 0..performance.rounds {
    for tap in performance.score.taps {
      edit foot = if right.size == left.size { right } else { left }
      foot.push(Footfall { at: performance.time_of(round, tap.start), strike: tap.strike })
    }
  }

  Pose {
    left: leg_at(left, time, performance.pulse_seconds),
    right: leg_at(right, time, performance.pulse_seconds),
    bounce: (bounce_from(right, time) - bounce_from(left, time)).clamp(-1.0, 1.0),
  }
}

fn leg_at(footfalls: [Footfall], time: F64, pulse: F64) -> Leg {
  if footfalls.first_where(it => 0.0 < it.at - time < pulse) is some(next) {
    progress = 1.0 - (next.at - time) / pulse

    // The foot rises slowly and drops fast.
    return leg_toward(next.strike, progress, (pi * progress.pow(1.5)).sin())
  }

  last = footfalls.last_where(it => 0.0 <= time - it.at < pulse) else return standing()
  progress = (time - last.at) / pulse
  Leg {
    ..leg_toward(last.strike, 1.0 - progress.pow(3.0), 0.0),
    flash: (last.strike, 1.0 - progress),
  }
}

fn standing() -> Leg { leg_toward(:toe, 0.0, 0.0) }

// A leg that has gone `share` of the way from standing to a strike, and `lift` of the way up.
fn leg_toward(strike: Strike, share: F64, lift: F64) -> Leg {
  (reach, full_tilt, height) = shape_of(strike)
  tilt = full_tilt * share
  sole = max(turned(heel_end, tilt).y, turned(toe_end, tilt).y)
  ankle = Point { x: 13.0 + reach * share, y: -sole - height * lift }
  Leg { knee: knee_for(ankle), ankle, tilt, flash: none }
}

// The knee bends mostly toward the audience, so only a part of its bend shows.
fn knee_for(ankle: Point) -> Point {
  half = Point { x: (ankle.x - hip.x) / 2.0, y: (ankle.y - hip.y) / 2.0 }
  bend = max(bone_length * bone_length - half.x * half.x - half.y * half.y, 0.0).sqrt()
  Point { x: hip.x + half.x + 0.5 * bend, y: hip.y + half.y }
}

fn turned(point: Point, degrees: F64) -> Point {
  (sine, cosine) = ((degrees * pi / 180.0).sin(), (degrees * pi / 180.0).cos())
  Point { x: point.x * cosine - point.y * sine, y: point.x * sine + point.y * cosine }
}

// The place on the sole that this strike lands with.
pub fn Leg.end_for(self, strike: Strike) -> Point {
  end = turned(if strike == :heel { heel_end } else { toe_end }, @tilt)
  Point { x: @ankle.x + end.x, y: @ankle.y + end.y }
}

fn bounce_from(footfalls: [Footfall], time: F64) -> F64 {
  footfalls.filter(it => 0.0 <= time - it.at < 0.6).sum(it => {
    since = time - it.at
    (if it.strike == :heel { 1.5 } else { 0.6 }) * (-since / 0.14).exp() * (since * 20.0).sin()
  })
}
