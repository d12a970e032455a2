// The sound, which is off until it's asked for.
import browser
import ./cues { Cue }

pub var is_playing = false

// A browser allows sound only after a click or a key press, so this is made then.
var audio: AudioContext? = none

pub fn toggle() {
  @is_playing = not @is_playing
  if @audio is none and window.supports("AudioContext") { @audio = AudioContext() }
}

// Each note is a pitch in hertz, and then when it starts and how long it lasts, in seconds.
table notes(cue: Cue) -> List<(F64, F64, F64)> {
  :clatter => [(1500, 0, 0.012)]
  :bell    => [(1760, 0, 1.2), (2640, 0, 0.6)]
  :crash   => [(62, 0, 0.5), (89, 0, 0.4), (131, 0.03, 0.3), (277, 0.06, 0.15)]
  :fanfare => [(392, 0, 0.2), (523, 0.16, 1.3), (659, 0.16, 1.3), (784, 0.16, 1.3)]
  :dirge   => [(233, 0, 0.5), (220, 0.4, 0.5), (208, 0.8, 0.5), (196, 1.2, 1.6)]
}

pub fn play(cue: Cue) {
  if not @is_playing { return }
  context = @audio else return
  for (pitch, delay, length) in notes(cue) {
    start = context.current_time + delay
    tone = OscillatorNode(context, frequency: pitch, type: :triangle)
    volume = GainNode(context)
    volume.gain.set_value_at_time(if cue == :clatter { 0.05 } else { 0.18 }, start)
    volume.gain.exponential_ramp_to_value_at_time(0.001, start + length)
    tone.connect(volume)
    volume.connect(context.destination)
    tone.start(start)
    tone.stop(start + length)
  }
}
