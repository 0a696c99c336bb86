fn loudest(wave: [F32]) -> F64 { wave.map(height => F64(height).abs()).max() else 0.0 }

// How strongly the wave sounds at one frequency.
fn strength(wave: [F32], frequency: F64) -> F64 {
  var across = 0.0, up = 0.0
  for index, height in wave {
    angle = tau * frequency * F64(index) / sample_rate
    across += F64(height) * angle.cos()
    up += F64(height) * angle.sin()
  }

  (across * across + up * up).sqrt()
}

test "a heel is louder, deeper and longer than a toe" {
  heel = samples(:tap(:heel))
  toe = samples(:tap(:toe))
  expect loudest(heel) > 1.5 * loudest(toe) > 0.3
  expect strength(heel, 193.0) > 10.0 * strength(heel, 1870.0)
  expect strength(toe, 1870.0) > 10.0 * strength(toe, 193.0)
  expect heel.size > toe.size
}

test "every instrument's A is at 440, and not a semitone or an octave off" {
  wave = samples(:note(each(Voice.all), 69, 300))
  for other in [220.0, 415.3, 466.2, 880.0] { expect strength(wave, 440.0) > strength(wave, other) }
}

test "a sound is never too loud for the speaker, and ends in silence" {
  wave = samples(each(Sound.tap(:heel), :tap(:toe), :note(:fiddle, 83, 700), :note(:bass, 36, 700)))
  expect 0.1 < loudest(wave) < 1.0
  expect loudest(wave[wave.size - 5..]) < 0.001
}
