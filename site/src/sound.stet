// The tape's sounds, made from a few quickly fading tones.
import browser
import storage
import ./noises { Kind }

live muting = storage.slot("muted", false)
pub live is_muted = @muting.value

var audio: AudioContext? = none

pub fn toggle_mute() { @muting.set(not @is_muted) }

// A browser allows sound only after a key or a mouse button goes down, or a finger lifts.
pub fn wake() {
  if @audio is none and window.supports("AudioContext") { @audio = AudioContext() }
}

// Steel rings at pitches that aren't multiples of each other.
pub fn play(kind: Kind) {
  match kind {
    :snap => strike([170.0, 640.0, 1730.0, 3100.0], 0.09, 0.22, 0.55)
    :pop => strike([330.0, 890.0], 0.12, 0.12, 1.9)
    :clack => strike([120.0, 410.0, 1150.0, 2480.0, 4300.0], 0.11, 0.09, 0.7)
    :click => strike([1900.0, 3300.0], 0.06, 0.04, 1.0)
    :won(_) => strike([784.0, 988.0, 1175.0], 0.08, 0.6, 1.0)
  }
}

// One tick of the reel, which is higher and louder the faster it's turning.
pub fn rattle(speed: F64) {
  strike([900.0 + 260.0 * speed], 0.012 + 0.008 * speed, 0.025, 0.6)
}

// `glide` is what each pitch is multiplied by as it fades.
fn strike(pitches: [F64], loudness: F64, seconds: F64, glide: F64) {
  context = @audio else return
  if @is_muted { return }

  (start, end) = (context.current_time, context.current_time + seconds)
  volume = GainNode(context)
  volume.gain.set_value_at_time(loudness, start)
  volume.gain.exponential_ramp_to_value_at_time(0.001, end)
  volume.connect(context.destination)
  for pitch in pitches {
    tone = OscillatorNode(context, type: :triangle)
    tone.frequency.set_value_at_time(pitch, start)
    tone.frequency.exponential_ramp_to_value_at_time(pitch * glide, end)
    tone.connect(volume)
    tone.start(start)
    tone.stop(end)
  }
}
