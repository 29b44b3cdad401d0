// Glassy chimes, on a pentatonic scale so that any of them can ring together.
import browser
import ./cues { Cue }
import ./saves

const scale = [0, 2, 4, 7, 9]
const lowest_hertz = 196.0

var audio: AudioContext? = none

// Call this in the handler of a click or a key, which is the only place that some browsers allow
// it.
pub fn wake() {
  if @audio is none and window.supports("AudioContext") { @audio = AudioContext() }
}

pub fn play(cue: Cue) {
  if saves.is_muted { return }
  match cue {
    :rebound => ring(12 + Random.below(3), volume: 0.08, seconds: 0.25)
    :stick => ring(0, volume: 0.2, seconds: 0.5)
    :century(count) => ring(2 + (count - 1) % 6, volume: 0.035, seconds: 1.6)
    :glow => ring(10, volume: 0.07, seconds: 1.5)
    :alcove(count) => for note in [7, 10] {
      ring(note + count, volume: 0.1, seconds: 2.5, delay: 0.3)
    }
    :victory => for i, note in [5, 8, 10, 12, 15] {
      ring(note, volume: 0.09, seconds: 3.0, delay: 0.13 * F64(i))
    }
  }
}

fn ring(note: Int, volume: F64, seconds: F64, delay: F64 = 0.0) {
  context = @audio else return
  semitones = 12 * (note / scale.size) + scale[note % scale.size]
  hertz = lowest_hertz * (F64(semitones) / 12.0).exp2()
  start = context.current_time + delay

  // A struck bar has an overtone at 2.76 times its pitch, which dies away sooner.
  sound_tone(context, hertz, volume, start, seconds)
  sound_tone(context, hertz * 2.76, volume / 4.0, start, seconds / 3.0)
}

fn sound_tone(context: AudioContext, hertz: F64, volume: F64, start: F64, seconds: F64) {
  tone = OscillatorNode(context, frequency: hertz)
  envelope = GainNode(context, gain: 0.0)
  envelope.gain.set_value_at_time(0.0, start)
  envelope.gain.linear_ramp_to_value_at_time(volume, start + 0.006)
  envelope.gain.exponential_ramp_to_value_at_time(0.0001, start + seconds)
  tone.connect(envelope)
  envelope.connect(context.destination)
  tone.start(start)
  tone.stop(start + seconds)
}
