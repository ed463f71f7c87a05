// Each tooth plays a note, which climbs a scale as the bucket climbs the cave.
import browser
import storage
import ./playback
import ./workshop

live setting = storage.slot("sinkhole.sound", true)
pub live is_on = @setting.value

// A browser allows sound only after a click or a key press, so this is made for the first note.
var audio: AudioContext? = none

pub fn toggle() { @setting.set(not @is_on) }

live teeth = workshop.frame.teeth

task play_teeth {
  restart on @teeth

  if not @is_on or @teeth == 0 { return }
  progress = 8 * workshop.frame.height_cm / workshop.cave.site.depth_cm
  if progress >= 8 {
    for i, note in [5, 7, 8, 10] { pluck(note, 0.14 * F64(i), 1.6) }
  } else if playback.phase == :playing {
    pluck(progress + @teeth % 3, 0.0, 0.3)
  }
}

// The scale is pentatonic, so notes that overlap never clash.
fn frequency(note: Size) -> F64 {
  261.63 * [1.0, 9.0 / 8.0, 5.0 / 4.0, 3.0 / 2.0, 5.0 / 3.0][note % 5] * F64(2.pow(note / 5))
}

fn pluck(note: Size, delay: F64, seconds: F64) {
  if @audio is none and window.supports("AudioContext") { @audio = AudioContext() }
  context = @audio else return
  start = context.current_time + delay
  tone = OscillatorNode(context, frequency: frequency(note), type: :triangle)
  volume = GainNode(context)
  volume.gain.set_value_at_time(0.06, start)
  volume.gain.exponential_ramp_to_value_at_time(0.0005, start + seconds)
  tone.connect(volume)
  volume.connect(context.destination)
  tone.start(start)
  tone.stop(start + seconds)
}
