// The cave that's open, and the machine that's being built in it.
import ../rules/caves { CaveId }
import ../rules/week
import ./playback

pub var cave_id = CaveId.first_light
pub var design = CaveId.first_light.cave.starting_design()

pub live cave = @cave_id.cave

// The machine as it's shown now: cold while it's being built, and otherwise as the week has it.
pub live frame = match playback.run {
  some(run) if playback.phase != :building => run.frames[playback.minute]
  else => week.at_rest(@design, @cave.site)
}

pub fn run_or_pause() {
  match playback.phase {
    :building | :over => playback.start(@design, @cave.site)
    :playing => playback.pause()
    :paused => playback.resume()
  }
}
