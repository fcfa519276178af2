// Each act's sound, which is made from a few sliding tones.
import browser
import storage
import ./gym/acts { Act }

live preference = storage.slot("has-sound", true)
pub live is_on = @preference.value

// A browser allows sound only after a click or a key press, so this is made for the first tone.
var audio: AudioContext? = none

// `from` and `to` are in hertz.
data Tone { from: F64, to: F64, seconds: F64 }

pub fn toggle() { @preference.set(not @is_on) }

pub fn accompany(act: Act) {
  if not @is_on { return }
  if @audio is none and window.supports("AudioContext") { @audio = AudioContext() }
  context = @audio else return
  var start = context.current_time
  for tone in tones_of(act) {
    play(context, tone, start)
    start += tone.seconds * 0.6
  }
}

fn tones_of(act: Act) -> List<Tone> {
  match act {
    :stepping_up => tune([2100, 2250, 2100])
    :flying(jump) | :soaring(jump) if jump.body == :tiny => [
      Tone { from: 420, to: 900, seconds: 0.25 },
    ]
    :flying(_) | :soaring(_) => [Tone { from: 170, to: 520, seconds: 0.4 }]
    :dropping(_) => [Tone { from: 620, to: 260, seconds: 0.12 }]
    :landing(entry) if entry.has_star => tune([988, 1319, 1568])
    :landing(entry) if entry.surface is some(:finish) => tune([523, 659, 784, 1047, 784, 1047])
    :landing(_) => [Tone { from: 210, to: 80, seconds: 0.16 }]
    :sprawling(_) => [
      Tone { from: 130, to: 50, seconds: 0.2 },
      Tone { from: 330, to: 140, seconds: 0.6 },
    ]
    :swapping => tune([220, 880, 277, 740, 330, 622, 415, 523, 1047])
    else => []
  }
}

fn tune(notes: [F64]) -> List<Tone> {
  notes.map(note => Tone { from: note, to: note, seconds: 0.18 })
}

fn play(context: AudioContext, tone: Tone, start: F64) {
  end = start + tone.seconds
  voice = OscillatorNode(context, type: :triangle)
  voice.frequency.set_value_at_time(tone.from, start)
  voice.frequency.exponential_ramp_to_value_at_time(tone.to, end)
  volume = GainNode(context)
  volume.gain.set_value_at_time(0.16, start)
  volume.gain.exponential_ramp_to_value_at_time(0.002, end)
  voice.connect(volume)
  volume.connect(context.destination)
  voice.start(start)
  voice.stop(end)
}
