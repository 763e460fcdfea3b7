// The kitchen's noises, which are all made on the spot.
import browser
import random
import ./saves

const noise_seconds = 0.25

// Sounds that come faster than this would only add up to a roar.
const least_gap_seconds = 0.04

var audio: AudioContext? = none
var noise: AudioBuffer? = none
var last_hiss = 0.0

// A browser allows sound only after a click or a key press, so this is called for each flick.
pub fn wake() {
  if @audio is not none or not window.supports("AudioContext") { return }
  context = AudioContext()
  @audio = context
  @noise = white_noise(context)
}

fn white_noise(context: AudioContext) -> AudioBuffer {
  length = (context.sample_rate * noise_seconds).to_int_clamped(1, 100_000)
  var rng = random.new(1)
  buffer = context.create_buffer(1, length, context.sample_rate)
  buffer.copy_to_channel(Float32Array(List.filled_by(length, _ => F32(2.0 * rng.float() - 1.0))), 0)
  buffer
}

pub fn hiss(loudness: F64) {
  context = @audio else return
  if saves.is_muted or context.current_time - @last_hiss < least_gap_seconds { return }
  @last_hiss = context.current_time
  source = AudioBufferSourceNode(context, buffer: @noise else return)
  filter = BiquadFilterNode(context, type: :highpass, frequency: 3500.0)
  source.connect(filter)
  filter.connect(fading(context, loudness, context.current_time, noise_seconds))
  source.start()
}

// A note that slides from one pitch to another, in hertz.
pub fn note(from: F64, to: F64, loudness: F64 = 0.15, seconds: F64 = 0.14, delay: F64 = 0.0) {
  context = @audio else return
  if saves.is_muted { return }
  start = context.current_time + delay
  tone = OscillatorNode(context, type: :sine)
  tone.frequency.set_value_at_time(from, start)
  tone.frequency.exponential_ramp_to_value_at_time(to, start + seconds)
  tone.connect(fading(context, loudness, start, seconds))
  tone.start(start)
  tone.stop(start + seconds)
}

pub fn fanfare() {
  for index, pitch in [523.25, 659.25, 783.99, 1046.5] {
    note(pitch, pitch, seconds: 0.6, delay: 0.09 * F64(index))
  }
}

// Every sound reaches the speakers through one of these.
fn fading(context: AudioContext, loudness: F64, start: F64, seconds: F64) -> GainNode {
  if saves.is_muted { panic("a muted page makes no sound") }
  volume = GainNode(context)
  volume.gain.set_value_at_time(loudness, start)
  volume.gain.exponential_ramp_to_value_at_time(0.001, start + seconds)
  volume.connect(context.destination)
  volume
}
