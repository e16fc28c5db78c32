// The sound of the bells, which is off until someone asks for it.
import browser
import ../rules/town { Level }

// A bell's overtones aren't multiples of its note. These are each one's ratio and loudness.
const overtones = [(1.0, 0.1), (2.0, 0.05), (2.76, 0.035), (5.4, 0.012)]

// Together they make a major chord.
table pitch(level: Level) -> F64 {
  :high       => 392.0
  :middle     => 493.9
  :elementary => 587.3
}

pub var is_on = false

// A browser allows sound only after a click or a key press.
var audio: AudioContext? = none

pub fn toggle() {
  @is_on = not @is_on
  if @audio is none and window.supports("AudioContext") { @audio = AudioContext() }
  ring(:middle)
}

pub fn ring(level: Level) {
  if not @is_on { return }
  context = @audio else return
  for (ratio, loudness) in overtones {
    (now, seconds) = (context.current_time, 3.0 / ratio)
    tone = OscillatorNode(context, frequency: pitch(level) * ratio)
    volume = GainNode(context)
    volume.gain.set_value_at_time(loudness, now)
    volume.gain.exponential_ramp_to_value_at_time(0.0001, now + seconds)
    tone.connect(volume)
    volume.connect(context.destination)
    tone.start(now)
    tone.stop(now + seconds)
  }
}
