// Plays sounds through the browser. It's a port, so that a test can hear what was played.
import browser
import ./cues { Cue }
import ./synth { Sound }

pub port Speaker {
  // Plays these in place of whatever was playing. Gives the seconds until their time 0 is heard.
  play(cues: [Cue]) -> F64
  hush()
}

// The browser is given this long to get the first sound ready, and the dancer to lift her foot.
const lead_seconds = 0.15

data Rig { context: AudioContext, input: AudioNode }

// A browser allows sound only after a click or a key press, so this is made for the first sound.
var rig: Rig? = none
var playing: GainNode? = none
var recordings = Map<Sound, AudioBuffer>()

pub data WebAudio {}

pub WebAudio is Speaker {
  fn play(self, cues: [Cue]) -> F64 { schedule(cues) }

  fn hush(self) { fade_out() }
}

fn schedule(cues: [Cue]) -> F64 {
  fade_out()
  if @rig is none and window.supports("AudioContext") { @rig = set_up() }
  Rig { context, input } = copy (@rig else return lead_seconds)
  if context.state != :running { wake(context) }

  // The sounds are all made before the clock is read, since that takes a moment.
  buffers = cues.map(cue => recording(context, cue.sound))
  volume = GainNode(context)
  volume.connect(input)
  start = context.current_time + lead_seconds
  for index, cue in cues {
    source = AudioBufferSourceNode(context, buffer: buffers[index])
    source.connect(volume)
    source.start(start + cue.at)
  }

  @playing = volume

  // Wireless headphones can lag by a whole step, and the dancer waits for them.
  lead_seconds + (if context.supports("outputLatency") { context.output_latency } else { 0.0 })
}

// A phone suspends a page's sound during a call, or when another app takes it.
action wake(context: AudioContext) {
  overlap if running

  await context.resume()
}

fn fade_out() {
  volume = @playing.take() else return
  volume.gain.set_target_at_time(0, volume.context.current_time, 0.015)
}

fn recording(context: AudioContext, sound: Sound) -> AudioBuffer {
  if @recordings.get(sound) is some(made) { return made }
  samples = synth.samples(sound)
  buffer = context.create_buffer(1, samples.size, synth.sample_rate)
  buffer.copy_to_channel(samples, 0)
  @recordings[sound] = buffer
  buffer
}

// Everything is heard both directly and by the hall's echo, through a limiter.
fn set_up() -> Rig {
  context = AudioContext(sample_rate: synth.sample_rate)
  limiter = DynamicsCompressorNode(context, threshold: -6, knee: 4, ratio: 12, attack: 0.002)
  limiter.connect(context.destination)
  input = GainNode(context, gain: 0.85)
  input.connect(limiter)
  input
    .connect(ConvolverNode(context, buffer: echo(context)))
    .connect(GainNode(context, gain: 0.35))
    .connect(limiter)
  Rig { context, input }
}

fn echo(context: AudioContext) -> AudioBuffer {
  left = synth.hall_echo(1)
  buffer = context.create_buffer(2, left.size, synth.sample_rate)
  buffer.copy_to_channel(left, 0)
  buffer.copy_to_channel(synth.hall_echo(2), 1)
  buffer
}
