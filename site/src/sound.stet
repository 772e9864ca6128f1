// A few soft tones, which the player can turn off.
import browser
import storage
import ./scene/motion { fall_seconds }

live setting = storage.slot("sandbags.sound", true)
pub live is_on = @setting.value

pub fn toggle() { @setting.set(not @is_on) }

// A bag whistles down, and lands with a chime in a basket or a thud on the ground.
pub fn falling_bag(is_caught: Bool) {
  play(Tone { from: 900.0, to: 420.0, seconds: fall_seconds, volume: 0.04 })
  landing = if is_caught {
    chime(587.3)
  } else {
    Tone { from: 130.0, to: 50.0, seconds: 0.25, volume: 0.3 }
  }

  play(landing, delay: fall_seconds)
}

pub fn fanfare() {
  for i, pitch in [523.3, 659.3, 784.0, 1046.5] { play(chime(pitch), delay: 0.11 * F64(i)) }
}

// A tone slides between two frequencies as it fades.
data Tone { from: F64, to: F64, seconds: F64, volume: F64 }

fn chime(pitch: F64) -> Tone { Tone { from: pitch, to: pitch, seconds: 0.7, volume: 0.12 } }

// A browser allows sound only after a click or a key press, so this is made for the first tone.
var audio: AudioContext? = none

fn play(tone: Tone, delay: F64 = 0.0) {
  if not @is_on { return }
  if @audio is none and window.supports("AudioContext") { @audio = AudioContext() }
  context = @audio else return
  start = context.current_time + delay
  end = start + tone.seconds

  oscillator = OscillatorNode(context, type: :triangle)
  oscillator.frequency.set_value_at_time(tone.from, start)
  oscillator.frequency.exponential_ramp_to_value_at_time(tone.to, end)
  loudness = GainNode(context)
  loudness.gain.set_value_at_time(tone.volume, start)
  loudness.gain.exponential_ramp_to_value_at_time(0.001, end)

  oscillator.connect(loudness)
  loudness.connect(context.destination)
  oscillator.start(start)
  oscillator.stop(end)
}
