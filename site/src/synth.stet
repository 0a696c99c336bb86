// Makes every sound that the page plays, a sample at a time.
import math { tau }
import random
import ./score { Strike }
import ./tune { Voice }

pub const sample_rate = 44100.0

pub type Sound = tap(Strike) | note(voice: Voice, pitch: Int, milliseconds: Int)

pub fn samples(sound: Sound) -> List<F32> {
  match sound {
    :tap(:heel) => knock(heel_ringing, click: 0.25, seconds: 0.3)
    :tap(:toe) => knock(toe_ringing, click: 0.16, seconds: 0.1)
    :note(voice, pitch, milliseconds) => {
      frequency = 440.0 * 2.0.pow(F64(pitch - 69) / 12.0)
      seconds = F64(milliseconds) / 1000.0
      match voice {
        :fiddle => bow(frequency, seconds)
        :bass => pluck(frequency, seconds, loudness: 0.16)
        :guitar => pluck(frequency, seconds, loudness: 0.05)
      }
    }
  }
}

// One of the pitches at which a shoe and the floor ring, and how many seconds it takes to fade.
data Ringing { frequency: F64, loudness: F64, fade: F64 }

// A heel sets the whole floor going, and a toe only the tip of the shoe.
const heel_ringing = [
  Ringing { frequency: 88.0, loudness: 0.3, fade: 0.06 },
  Ringing { frequency: 193.0, loudness: 0.24, fade: 0.04 },
  Ringing { frequency: 437.0, loudness: 0.2, fade: 0.022 },
  Ringing { frequency: 910.0, loudness: 0.14, fade: 0.014 },
]

const toe_ringing = [
  Ringing { frequency: 760.0, loudness: 0.08, fade: 0.012 },
  Ringing { frequency: 1870.0, loudness: 0.15, fade: 0.011 },
  Ringing { frequency: 3120.0, loudness: 0.1, fade: 0.007 },
]

fn knock(ringing: [Ringing], click: F64 = 0.0, seconds: F64 = 0.0) -> List<F32> {
  var noise = random.new(1)
  render(seconds, time => {
    ring =
      ringing.sum(it => it.loudness * (-time / it.fade).exp() * (tau * it.frequency * time).sin())
    ring + click * (-time / 0.005).exp() * (noise.float() * 2.0 - 1.0)
  })
}

// A bowed note swells, leans back a little, and gains vibrato if it's held.
fn bow(frequency: F64, seconds: F64) -> List<F32> {
  cycle = fiddle_cycle(frequency)
  var phase = 0.0, noise = random.new(2)
  render(seconds + release, time => {
    vibrato = 0.006 * ((time - 0.15) / 0.25).clamp(0.0, 1.0) * (tau * 5.8 * time).sin()
    phase += frequency * (1.0 + vibrato) / sample_rate
    place = (phase * F64(cycle.size)).floor().to_int() else panic("the phase is out of range")
    scratch = 0.1 * (-time / 0.04).exp() * (noise.float() * 2.0 - 1.0)
    swell = min(time / 0.025, 1.0) * (0.7 + 0.3 * (-time / 0.12).exp())
    0.13 * swell * (cycle[place % cycle.size] + scratch)
  })
}

// One cycle of a sawtooth, as a bow makes, with the harmonics that a fiddle's body favors.
fn fiddle_cycle(frequency: F64) -> List<F64> {
  strengths = List.filled_by(12, index => {
    harmonic = F64(index + 1)
    body_response(frequency * harmonic) / harmonic
  })

  List.filled_by(2048, place => {
    var height = 0.0
    for index, strength in strengths {
      height += strength * (tau * F64((index + 1) * place) / 2048.0).sin()
    }

    height
  })
}

fn body_response(frequency: F64) -> F64 {
  peaks = 0.5 * peak(frequency, 480.0, 160.0)
    + 0.3 * peak(frequency, 1100.0, 300.0)
    + 0.7 * peak(frequency, 2600.0, 800.0)
  (0.55 + peaks) / (1.0 + (frequency / 4500.0).pow(4.0))
}

fn peak(frequency: F64, center: F64, width: F64) -> F64 {
  1.0 / (1.0 + ((frequency - center) / width).pow(2.0))
}

// A plucked string, whose higher harmonics die away first.
fn pluck(frequency: F64, seconds: F64, loudness: F64 = 0.0) -> List<F32> {
  render(seconds + release, time => {
    var height = 0.0
    for harmonic in [1.0, 2.0, 3.0, 4.0, 5.0, 6.0] {
      height += (-time * 2.5 * harmonic).exp() * (tau * frequency * harmonic * time).sin()
        / harmonic
    }

    loudness * min(time / 0.004, 1.0) * height
  })
}

// The echo of a small wooden hall. Each ear is given its own seed.
pub fn hall_echo(seed: Int) -> List<F32> {
  var noise = random.new(seed), smoothed = 0.0
  render(1.2, time => {
    smoothed += 0.3 * (noise.float() * 2.0 - 1.0 - smoothed)
    smoothed * min(time / 0.02, 1.0) * (-time / 0.2).exp()
  })
}

// Every sound fades out over this many seconds, since one that stopped short would click.
const release = 0.05

fn render(seconds: F64, height_at: fn(F64) -> F64) -> List<F32> {
  count = (seconds * sample_rate).round().to_int() else panic("the sound is too long")
  List.filled_by(count, index => {
    time = F64(index) / sample_rate
    F32(height_at(time) * min((seconds - time) / release, 1.0))
  })
}
