// Plays each cue, from plain tones.
import browser
import ./cues { Cue }
import ./first_save

// A browser allows sound only after a click or a key press, so this is made at the first sound
// after one.
var audio: AudioContext? = none

pub fn play(cue: Cue) {
  if first_save.is_muted or is_too_soon() { return }
  match cue {
    :whoosh => tone(180.0, 520.0, 0.25, loudness: 0.05)
    :knock => tone(420.0, 160.0, 0.1, loudness: 0.3)
    :thud => tone(120.0, 50.0, 0.2, loudness: 0.3)
    :coil(count) => note(392.0 * (F64(count) / 3.0).exp2(), 0.0)
    :gain => for i, pitch in [523.25, 659.25, 783.99] { note(pitch, F64(i) * 0.09) }
    :loss => tone(330.0, 165.0, 0.45, loudness: 0.12)
  }
}

// A game that's restored can move before anyone has touched the page. The browser would hold its
// sounds back, and then play them all at once.
fn is_too_soon() -> Bool {
  navigator.supports("userActivation") and not navigator.user_activation.has_been_active
}

fn note(pitch: F64, delay: F64) { tone(pitch, pitch, 0.4, delay: delay) }

// A tone that slides between two pitches, in hertz, as it dies away.
fn tone(from: F64, to: F64, seconds: F64, loudness: F64 = 0.15, delay: F64 = 0.0) {
  if @audio is none and window.supports("AudioContext") { @audio = AudioContext() }
  context = @audio else return
  start = context.current_time + delay
  source = OscillatorNode(context, type: :triangle)
  source.frequency.set_value_at_time(from, start)
  source.frequency.exponential_ramp_to_value_at_time(to, start + seconds)
  volume = GainNode(context)
  volume.gain.set_value_at_time(loudness, start)
  volume.gain.exponential_ramp_to_value_at_time(0.001, start + seconds)
  source.connect(volume)
  volume.connect(context.destination)
  source.start(start)
  source.stop(start + seconds)
}
