// A drop of sound for each letter, which falls in pitch as the glaze runs downhill.
import browser
import storage
import tasks
import ./game { Pour }
import ./warning

// Semitones above middle C for each row. Any notes of this scale sound well together.
const row_notes = [21, 19, 16, 14, 12, 9]
const fanfare = [12, 16, 19, 24]

live muted = storage.slot("muted", false, shows_notice: false)
pub live is_on = not @muted.value

// A browser allows sound only after a click or a key press, so this is made for the first note.
var audio: AudioContext? = none

pub fn toggle() {
  @muted.set(@is_on)
  warning.after_saving(:sound, @muted.has_failed)
}

// The game doesn't wait for this, and goes on in silence if the browser refuses any part of it.
// Audio may take any time to wake, and only the newest pour is played when it does.
pub action play_pour(pour: Pour, seconds_per_letter: F64, is_last: Bool) {
  restart if running

  await tasks.isolated(() => await play_notes(pour, seconds_per_letter, is_last)) catch _ {}
}

// A word that has split across rows plays a chord.
fn play_notes(pour: Pour, seconds_per_letter: F64, is_last: Bool) {
  for step, wave in pour.waves {
    for row in Set.of(wave.map(tile => tile.row)) {
      await drop(row_notes[row % row_notes.size], F64(step) * seconds_per_letter)
    }
  }

  if not is_last { return }
  ending = F64(pour.word.size + 1) * seconds_per_letter
  for i, note in fanfare { await drop(note, ending + 0.1 * F64(i)) }
}

fn drop(semitones: Int, delay: F64) {
  if not @is_on or not window.supports("AudioContext") { return }
  if @audio is none { @audio = AudioContext() }
  context = @audio else return
  if context.state is not :running { await context.resume() }
  start = context.current_time + delay
  frequency = 261.63 * (F64(semitones) / 12.0).exp2()

  // The quick slide up to the note is what makes it sound wet.
  tone = OscillatorNode(context, type: :sine)
  tone.frequency.set_value_at_time(frequency * 0.6, start)
  tone.frequency.exponential_ramp_to_value_at_time(frequency, start + 0.04)
  volume = GainNode(context, gain: 0.0)
  volume.gain.set_value_at_time(0.0, start)
  volume.gain.linear_ramp_to_value_at_time(0.09, start + 0.012)
  volume.gain.exponential_ramp_to_value_at_time(0.001, start + 0.45)
  tone.connect(volume)
  volume.connect(context.destination)
  tone.start(start)
  tone.stop(start + 0.45)
}
