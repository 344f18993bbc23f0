// Each wrap plucks the next note of a scale, so a weave plays a tune that falls as it's unwound.
import browser
import storage

const lowest_note = 261.63
const pentatonic_scale = [0, 2, 4, 7, 9]
const octaves = 3

live setting = storage.slot("sound", true)
pub live is_on = @setting.value

// A browser allows sound only after a click or a key press, so this is made for the first note.
var audio: AudioContext? = none

pub fn toggle() { @setting.set(not @is_on) }

pub fn launch() { ring(lowest_note / 2.0, seconds: 0.18) }

pub fn knock() { ring(180.0, seconds: 0.07) }

pub fn pluck(wraps: Int) { ring(note(wraps), seconds: 0.9) }

pub fn flourish() {
  for i in 0..5 { ring(note(3 + i), seconds: 1.4, delay: 0.09 * F64(i)) }
}

fn note(step: Int) -> F64 {
  octave = step / pentatonic_scale.size % octaves
  semitones = 12 * octave + pentatonic_scale[step % pentatonic_scale.size]
  lowest_note * (F64(semitones) / 12.0).exp2()
}

expect note(4).is_near(440.0, 0.1) and note(9).is_near(880.0, 0.1)

fn ring(frequency: F64, seconds: F64 = 1.0, delay: F64 = 0.0) {
  if not @is_on { return }
  if @audio is none and window.supports("AudioContext") { @audio = AudioContext() }
  context = @audio else return
  start = context.current_time + delay
  tone = OscillatorNode(context, frequency: frequency, type: :triangle)
  volume = GainNode(context)
  volume.gain.set_value_at_time(0.12, start)
  volume.gain.exponential_ramp_to_value_at_time(0.001, start + seconds)
  tone.connect(volume)
  volume.connect(context.destination)
  tone.start(start)
  tone.stop(start + seconds)
}
