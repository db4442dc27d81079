// The sound of a panpipe, made with Web Audio.
import browser
import random
import ../siku { Piper, Pitch }

// What all the notes share: the noise of breath, and a valley to echo in.
pub type Valley { context: BaseAudioContext, input: GainNode, noise: AudioBuffer }

pub fn Valley.new(context: BaseAudioContext) -> Valley {
  // This leaves room for two notes and their echoes to add up without clipping.
  input = GainNode(context, gain: 0.6)
  echo = ConvolverNode(context, buffer: noise(context, decay: 7.0))
  echo_level = GainNode(context, gain: 0.3)
  input.connect(context.destination)
  input.connect(echo)
  echo.connect(echo_level)
  echo_level.connect(context.destination)
  Valley { context, input, noise: noise(context) }
}

// Two seconds of hiss, which dies away if it has a `decay`.
fn noise(context: BaseAudioContext, decay: F64 = 0.0) -> AudioBuffer {
  length = (2.0 * context.sample_rate).to_int_clamped(1, 400_000)
  buffer = AudioBuffer(length: length, number_of_channels: 2, sample_rate: context.sample_rate)
  var rng = random.new(1)
  for channel in 0..2 {
    samples = List.filled_by(length, at => {
      F32((2.0 * rng.float() - 1.0) * (-decay * F64(at) / F64(length)).exp())
    })

    buffer.copy_to_channel(Float32Array(samples), channel)
  }

  buffer
}

// A note that sounds until it's released.
pub type Voice { volume: GainNode, sources: List<AudioScheduledSourceNode> }

// You're on the left, and breathier. She's on the right, and has an old hand's vibrato.
pub fn Valley.blow(self, piper: Piper, pitch: Pitch) -> Voice {
  (pan, breathiness, vibrato) = if piper == :pink { (-0.4, 1.0, 4.0) } else { (0.4, 0.7, 11.0) }
  hertz = siku.hertz(pitch)
  now = @context.current_time

  volume = GainNode(@context, gain: 0.0)
  volume.gain.set_target_at_time(0.24, now, 0.018)
  volume.gain.set_target_at_time(0.11, now + 0.12, 1.4)
  side = StereoPannerNode(@context, pan: pan)
  volume.connect(side)
  side.connect(@input)

  tone = @tone(hertz, volume)
  sources: List<AudioScheduledSourceNode> = [
    tone,
    @waver(tone, vibrato),
    @breath(hertz, breathiness, volume),
  ]
  for source in sources { source.start(now) }
  Voice { volume, sources }
}

// A pipe that's closed at one end has mostly odd harmonics, and scoops up to its pitch.
fn Valley.tone(self, hertz: F64, output: GainNode) -> OscillatorNode {
  wave = PeriodicWave(@context, imag: [0.0, 1.0, 0.04, 0.24, 0.015, 0.07, 0.0, 0.02])
  tone = OscillatorNode(@context, frequency: hertz, periodic_wave: wave, detune: -45)
  tone.detune.set_target_at_time(0, @context.current_time, 0.03)
  tone.connect(output)
  tone
}

fn Valley.waver(self, tone: OscillatorNode, cents: F64) -> OscillatorNode {
  waver = OscillatorNode(@context, frequency: 5.2)
  depth = GainNode(@context, gain: 0.0)
  depth.gain.set_target_at_time(cents, @context.current_time + 0.25, 0.3)
  waver.connect(depth)
  depth.connect(tone.detune)
  waver
}

// The air rushes as the note begins, and then settles to a whisper.
fn Valley.breath(self, hertz: F64, strength: F64, output: GainNode) -> AudioBufferSourceNode {
  air = AudioBufferSourceNode(@context, buffer: @noise, loop_value: true)
  rush = GainNode(@context, gain: 4.0 * strength)
  rush.gain.set_target_at_time(0.8 * strength, @context.current_time + 0.03, 0.05)
  for harmonic in [1.0, 3.0] {
    band = BiquadFilterNode(@context, type: :bandpass, frequency: hertz * harmonic, q: 4.0)
    air.connect(band)
    band.connect(rush)
  }

  rush.connect(output)
  air
}

pub fn Voice.release(self) {
  now = @volume.context.current_time
  @volume.gain.cancel_scheduled_values(now)
  @volume.gain.set_target_at_time(0.0, now, 0.045)
  for source in @sources { source.stop(now + 0.5) }
}
