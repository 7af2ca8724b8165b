// Soft, glassy notes for what happens in the sponge.
import browser
import storage

live setting = storage.slot("sound", false)
pub live is_on: Bool = @setting.value

// A browser allows sound only after a press, so this is made by the first one.
var audio: AudioContext? = none

// Any notes of this scale sound well together. The numbers are semitones.
const pentatonic = [0, 2, 4, 7, 9]

pub fn toggle() {
  @setting.set(not @is_on)
  wake()
  ring([5, 7])
}

pub fn wake() {
  if @is_on and @audio is none and window.supports("AudioContext") { @audio = AudioContext() }
}

// Plays these steps of the scale, one after another.
pub fn ring(steps: [Size]) {
  context = @audio else return
  if not @is_on { return }
  for i, step in steps {
    start = context.current_time + F64(i) * 0.11
    semitones = step / pentatonic.size * 12 + pentatonic[step % pentatonic.size]
    tone = OscillatorNode(context, frequency: 293.66 * (F64(semitones) / 12.0).exp2())
    volume = GainNode(context, gain: 0.0)
    volume.gain.set_value_at_time(0.0, start)
    volume.gain.linear_ramp_to_value_at_time(0.08, start + 0.01)
    volume.gain.exponential_ramp_to_value_at_time(0.0005, start + 1.4)
    tone.connect(volume)
    volume.connect(context.destination)
    tone.start(start)
    tone.stop(start + 1.4)
  }
}
