// The crack of a willow wand, and the church bell.
import browser
import storage

live muted = storage.slot("bounds-muted", false)
pub live is_muted = @muted.value

// A browser allows sound only after a click or a key press, so this is made for the first one.
var audio: AudioContext? = none

pub fn toggle() { @muted.set(not @is_muted) }

pub fn thwack() {
  for blow in 0..3 {
    delay = 0.08 + 0.22 * F64(blow)
    sound(820.0, 140.0, 0.25, delay, 0.07)
    sound(190.0, 70.0, 0.35, delay, 0.12)
  }
}

// A bell has these partials: the hum, the prime, the tierce, the quint and the nominal.
pub fn toll() {
  for ratio in [0.5, 1.0, 1.2, 1.5, 2.0] {
    sound(330.0 * ratio, 330.0 * ratio, 0.06, 0.0, 3.0 / ratio.sqrt())
  }
}

// Plays a tone that slides from one pitch to another as it dies away.
fn sound(from_pitch: F64, to_pitch: F64, loudness: F64, delay: F64, seconds: F64) {
  if @is_muted { return }
  if @audio is none and window.supports("AudioContext") { @audio = AudioContext() }
  context = @audio else return
  start = context.current_time + delay
  tone = OscillatorNode(context, type: :triangle)
  tone.frequency.set_value_at_time(from_pitch, start)
  tone.frequency.exponential_ramp_to_value_at_time(to_pitch, start + seconds)
  volume = GainNode(context)
  volume.gain.set_value_at_time(loudness, start)
  volume.gain.exponential_ramp_to_value_at_time(0.001, start + seconds)
  tone.connect(volume)
  volume.connect(context.destination)
  tone.start(start)
  tone.stop(start + seconds)
}
