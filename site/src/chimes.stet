// The bells' voices. The villages are tuned to one chord, which is heard as their noons close up.
import browser
import storage
import ./rules/valley { Bell }

const tower_pitch = 196.0
const village_pitches = [392.0, 493.88, 587.33, 783.99, 659.25, 880.0, 987.77]

// A church bell's partials: each has a ratio to the pitch, a loudness and a share of the decay.
const partials = [
  (0.5, 0.5, 1.0), (1.0, 1.0, 0.8), (1.2, 0.3, 0.4), (2.0, 0.6, 0.5), (3.01, 0.25, 0.25),
  (4.17, 0.15, 0.12),
]

live muting = storage.slot("muted", false)
pub live is_muted = @muting.value

// A browser allows sound only after a click or a key press, so `wake` is called from one.
var audio: AudioContext? = none

pub fn wake() {
  if @audio is none and not @is_muted and window.supports("AudioContext") {
    @audio = AudioContext()
  }
}

pub action toggle() {
  overlap if running

  @muting.set(not @is_muted)
  wake()

  // Closing the context cuts off the bells that are still humming.
  if @is_muted and @audio.take() is some(context) { await context.close() }
}

pub fn strike(bell: Bell, seconds_from_now: F64 = 0.0) {
  if @is_muted { return }

  // Another tab may have unmuted the bells since the last click here.
  wake()
  context = @audio else return
  (pitch, loudness, seconds) = match bell {
    :tower => (tower_pitch, 0.14, 5.0)
    :village(index) => (village_pitches[index], 0.035, 2.8)
  }

  Speaker.play(context, Stroke { pitch, loudness, seconds, seconds_from_now })
}

pub data Stroke { pitch: F64, loudness: F64, seconds: F64, seconds_from_now: F64 }

// This is a port so that a test can listen.
pub port Speaker {
  play(context: AudioContext, stroke: Stroke)
}

pub data WebAudio {}

pub WebAudio is Speaker {
  fn play(self, context: AudioContext, stroke: Stroke) {
    Stroke { pitch, loudness, seconds, seconds_from_now } = stroke
    start = context.current_time + seconds_from_now
    for (ratio, strength, lasting) in partials {
      tone = OscillatorNode(context, frequency: pitch * ratio)
      volume = GainNode(context, gain: 0)
      volume.gain.set_value_at_time(0, start)
      volume.gain.linear_ramp_to_value_at_time(loudness * strength, start + 0.004)
      volume.gain.exponential_ramp_to_value_at_time(0.0001, start + seconds * lasting)
      tone.connect(volume)
      volume.connect(context.destination)
      tone.start(start)
      tone.stop(start + seconds * lasting)
    }
  }
}
