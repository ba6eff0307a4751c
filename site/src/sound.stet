// Makes each noise from a few tones.
import browser
import storage
import ./noises { Noise }

// A tone glides between two frequencies as it fades. Its times are in seconds.
data Tone { from: F64, to: F64, length: F64, volume: F64, delay: F64 = 0.0 }

live muting = storage.slot("muted", false)
pub live is_on = not @muting.value

// A browser allows sound only after a click or a key press, so this is made for the first noise.
var audio: AudioContext? = none

pub fn toggle() { @muting.set(@is_on) }

pub fn play(noise: Noise) {
  if not @is_on { return }
  if @audio is none and window.supports("AudioContext") { @audio = AudioContext() }
  context = @audio else return
  for tone in tones_of(noise) { start(context, tone) }
}

fn tones_of(noise: Noise) -> List<Tone> {
  match noise {
    :tooth => [0.0, 0.018, 0.036].map(delay => Tone {
      from: 900,
      to: 1500,
      length: 0.015,
      volume: 0.06,
      delay,
    })
    :thud => [Tone { from: 170, to: 70, length: 0.12, volume: 0.18 }]
    :gulp => [Tone { from: 280, to: 720, length: 0.16, volume: 0.2 }]
    :clink => [1320.0, 2090.0].map(pitch => ringing(pitch, 0.2, 0.04))
    :crash => [311.0, 467.0, 742.0, 1187.0, 1873.0].map(pitch => ringing(pitch, 1.2, 0.09))
    :fanfare =>
      List.filled_by(4, i => Tone { ..ringing(major_chord[i], 0.5, 0.12), delay: 0.1 * F64(i) })
  }
}

const major_chord = [523.3, 659.3, 784.0, 1046.5]

fn ringing(pitch: F64, length: F64, volume: F64) -> Tone {
  Tone { from: pitch, to: pitch, length, volume }
}

fn start(context: AudioContext, tone: Tone) {
  begin = context.current_time + tone.delay
  end = begin + tone.length
  wave = OscillatorNode(context, type: :triangle)
  wave.frequency.set_value_at_time(tone.from, begin)
  wave.frequency.exponential_ramp_to_value_at_time(tone.to, end)
  fader = GainNode(context)
  fader.gain.set_value_at_time(tone.volume, begin)
  fader.gain.exponential_ramp_to_value_at_time(0.001, end)
  wave.connect(fader)
  fader.connect(context.destination)
  wave.start(begin)
  wave.stop(end)
}
