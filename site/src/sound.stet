// A few small sounds, made on the spot.
import browser
import icons { Icon }
import storage

import ./rules/run { Verdict }

live is_on = storage.slot("sound", true)

// A browser allows sound only after a click or a key press, so this is made for the first note.
var audio: AudioContext? = none

pub fn push_off() { play([392.0], 0.3) }

// The cup goes back on its saucer.
pub fn clink() { play([2637.0, 3520.0], 0.15, spacing: 0.04) }

pub fn announce(verdict: Verdict) {
  match verdict {
    :together => play([523.3, 659.3, 784.0, 1046.5], 1.2)
    :early(_) | :late(_) => play([440.0, 370.0], 0.5)
    :stopped(_) => play([147.0, 110.0, 82.0], 0.25, spacing: 0.05)
  }
}

fn play(frequencies: [F64], seconds: F64, spacing: F64 = 0.11) {
  if not @is_on.value { return }
  if @audio is none and window.supports("AudioContext") { @audio = AudioContext() }
  context = @audio else return
  for i, frequency in frequencies {
    start = context.current_time + spacing * F64(i)
    tone = OscillatorNode(context, frequency: frequency, type: :triangle)
    volume = GainNode(context, gain: 0.0)
    volume.gain.set_value_at_time(0.09, start)
    volume.gain.exponential_ramp_to_value_at_time(0.001, start + seconds)
    tone.connect(volume)
    volume.connect(context.destination)
    tone.start(start)
    tone.stop(start + seconds)
  }
}

pub view SoundSwitch() {
  <button
    class="ghost icon"
    aria-label="Sound"
    aria-pressed={@is_on.value}
    data-tip="Sound"
    on.click={@is_on.set(not @is_on.value)}
  >
    <Icon name={if @is_on.value { icons.volume_2 } else { icons.volume_x }}/>
  </button>
}
