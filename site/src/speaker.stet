// Plays notes through Web Audio, unless the player has turned the sound off.
import browser
import storage
import ./rules/music { Note, Voice }

live setting = storage.slot("sound", true)
pub live is_on = @setting.value

// A browser allows sound only after a click or a key press, so this is made for the first stroke.
var audio: AudioContext? = none

// Every note that's playing, or still to come, goes through this.
var mixer: GainNode? = none

pub fn toggle() {
  @setting.set(not @is_on)
  hush()
}

pub fn hush() {
  if @mixer.take() is some(node) { node.disconnect() }
}

// These notes take the place of any that are still playing.
pub fn play(notes: [Note]) {
  hush()
  if not @is_on or not window.supports("AudioContext") { return }
  context = @audio else AudioContext()
  @audio = context
  output = GainNode(context, gain: 0.6)
  output.connect(context.destination)
  for note in notes { schedule(note, context, output) }
  @mixer = output
}

table timbre(voice: Voice) -> (OscillatorType, F64) {
  :sung    => (:sine, 0.3)
  :plucked => (:sawtooth, 0.08)
  :reedy   => (:square, 0.05)
  :deep    => (:triangle, 0.4)
  :knock   => (:sine, 0.4)
}

fn schedule(note: Note, context: AudioContext, output: GainNode) {
  (wave, loudness) = timbre(note.voice)
  start = context.current_time + note.start
  hertz = 440.0 * (F64(note.pitch - 69) / 12.0).exp2()
  tone = OscillatorNode(context, frequency: hertz, type: wave)
  if note.voice == :knock {
    tone.frequency.set_value_at_time(hertz, start)
    tone.frequency.exponential_ramp_to_value_at_time(hertz / 3.0, start + 0.12)
  }

  volume = GainNode(context, gain: 0.0)
  volume.gain.set_value_at_time(0.0, start)
  volume.gain.linear_ramp_to_value_at_time(loudness, start + 0.005)
  volume.gain.exponential_ramp_to_value_at_time(0.003, start + note.length)
  tone.connect(volume)
  volume.connect(output)
  tone.start(start)
  tone.stop(start + note.length)
}
