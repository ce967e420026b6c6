// The game's sounds, which are all made on the spot.
import browser
import random
import ./preferences

// A browser allows sound only after a click or a key press, so these are made for the first one.
var audio: AudioContext? = none
var noise: AudioBuffer? = none

fn speakers() -> AudioContext? {
  if preferences.is_muted or not window.supports("AudioContext") { return none }
  if @audio is none {
    @audio = AudioContext()
    @noise = white_noise()
  }

  @audio
}

fn white_noise() -> AudioBuffer {
  buffer = AudioBuffer(length: 11_025, sample_rate: 22_050)
  var rng = random.new(1)
  buffer.copy_to_channel(List.filled_by(buffer.length, _ => F32(rng.float() * 2.0 - 1.0)), 0)
  buffer
}

// A sound begins `delay` seconds from now, and has died away `length` seconds after that.
data Envelope { delay: F64 = 0.0, length: F64, volume: F64 }

fn play(
  context: AudioContext,
  source: AudioScheduledSourceNode,
  filter: BiquadFilterNode,
  shape: Envelope,
) {
  start = context.current_time + shape.delay
  loudness = GainNode(context, gain: 0)
  loudness.gain.set_value_at_time(0, start)
  loudness.gain.linear_ramp_to_value_at_time(shape.volume, start + 0.015)
  loudness.gain.exponential_ramp_to_value_at_time(0.001, start + shape.length)
  source.connect(filter)
  filter.connect(loudness)
  loudness.connect(context.destination)
  source.start(start)
  source.stop(start + shape.length)
}

fn breathe(pitch: F64, shape: Envelope) {
  context = speakers() else return
  filter = BiquadFilterNode(context, type: :bandpass, frequency: pitch, q: 1.5)
  play(context, AudioBufferSourceNode(context, buffer: @noise), filter, shape)
}

fn hum(pitch: F64, shape: Envelope) {
  context = speakers() else return
  filter = BiquadFilterNode(context, type: :lowpass, frequency: 700)
  play(context, OscillatorNode(context, type: :sawtooth, frequency: pitch), filter, shape)
}

pub fn whisper(letter: Char) {
  pitch = match letter {
    'a' | 'o' | 'u' => 1100.0
    'e' | 'i' | 'y' => 2200.0
    's' | 'c' | 't' | 'f' => 5500.0
    else => 3200.0
  }

  breathe(pitch, Envelope { length: 0.22, volume: 0.09 })
}

pub fn cough() {
  hum(150.0, Envelope { length: 0.14, volume: 0.15 })
  breathe(800.0, Envelope { length: 0.18, volume: 0.7 })
  hum(112.0, Envelope { delay: 0.17, length: 0.3, volume: 0.2 })
  breathe(520.0, Envelope { delay: 0.16, length: 0.36, volume: 0.9 })
}

pub fn ending(is_delivered: Bool) {
  notes: List<F64> = if is_delivered { [392.0, 523.3, 659.3, 784.0] } else { [311.1, 261.6] }
  for i, pitch in notes {
    hum(pitch, Envelope { delay: 0.14 * F64(i), length: 0.9, volume: 0.12 })
  }
}
