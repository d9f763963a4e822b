// The sounds themselves, each of which is a few Web Audio nodes that stop by themselves.
import browser
import random

// Where and when a note sounds. The times are in seconds, on the audio clock.
pub data Sounding { context: AudioContext, out: AudioNode, start: F64, length: F64 }

// An overtone's frequency, level and life, as fractions of the note's.
const bell_partials = [(1.0, 1.0, 1.0), (2.0, 0.25, 0.6), (4.0, 0.08, 0.25), (6.3, 0.03, 0.1)]

// A celesta, which sounds an octave above what is written, and quivers as the book gets nervous.
pub fn ring(note: Sounding, pitch: Int, level: F64, tremble: F64) {
  life = 0.9 + 1.6 * note.length
  quiver = OscillatorNode(note.context, frequency: 5.0 + 3.0 * tremble)
  cents = GainNode(note.context, gain: 32.0 * tremble * tremble)
  quiver.connect(cents)
  quiver.start(note.start)
  quiver.stop(note.start + life)
  for (multiple, share, lasting) in bell_partials {
    partial = OscillatorNode(note.context, frequency: frequency(pitch + 12) * multiple)
    cents.connect(partial.detune)
    partial.connect(fading(note, level * share, life * lasting))
    partial.start(note.start)
    partial.stop(note.start + life * lasting)
  }
}

// A plucked string, which is bright at first and dulls quickly.
pub fn pluck(note: Sounding, pitch: Int, level: F64) {
  life = 0.35 + 1.5 * note.length
  string = OscillatorNode(note.context, frequency: frequency(pitch), type: :sawtooth)
  body = BiquadFilterNode(note.context, type: :lowpass)
  body.frequency.set_value_at_time(frequency(pitch) * 8.0, note.start)
  body.frequency.exponential_ramp_to_value_at_time(frequency(pitch) * 2.0, note.start + 0.2)
  string.connect(body)
  body.connect(fading(note, level, life))
  string.start(note.start)
  string.stop(note.start + life)
}

// One page being flicked over. The brightness is a frequency.
pub fn flick(note: Sounding, noise: AudioBuffer, brightness: F64) {
  source = AudioBufferSourceNode(note.context, buffer: noise)
  paper = BiquadFilterNode(note.context, type: :bandpass, frequency: brightness)
  source.connect(paper)
  paper.connect(fading(note, 0.2, note.length, attack: 0.03))
  source.start(note.start)
  source.stop(note.start + note.length)
}

// Noise that dies away, which serves both as the echo of a room and as the sound of paper.
pub fn dying_noise(context: AudioContext) -> AudioBuffer {
  size = (context.sample_rate * 2.0).to_int_clamped(1, 1_000_000)
  buffer = AudioBuffer(length: size, number_of_channels: 2, sample_rate: context.sample_rate)
  var rng = random.new(1)
  for channel in 0..2 {
    samples = List.filled_by(
      size,
      at => F32((2.0 * rng.float() - 1.0) * (-7.0 * F64(at) / F64(size)).exp()),
    )
    buffer.copy_to_channel(Float32Array(samples), channel)
  }

  buffer
}

fn fading(note: Sounding, level: F64, life: F64, attack: F64 = 0.005) -> GainNode {
  volume = GainNode(note.context, gain: 0)
  volume.gain.set_value_at_time(0, note.start)
  volume.gain.linear_ramp_to_value_at_time(level, note.start + attack)
  volume.gain.exponential_ramp_to_value_at_time(level / 400.0, note.start + life)
  volume.connect(note.out)
  volume
}

fn frequency(pitch: Int) -> F64 { 440.0 * (F64(pitch - 69) / 12.0).exp2() }
