// The soonest that a cave's bucket has come out, and the machine that did it.
import json { Json }
import ./calendar { Minute }
import ./caves { Cave }
import ./design { Design }
import ./week { Week }

// An older save has no machine, and one that was edited by hand may have the wrong one.
pub data Best { time: Minute, machine: Design? }
pub Best is Json { is_saved = true }

// Whether the machine can be built in this cave, and has the bucket out in just this minute.
spec fn makes_time(machine: Design, cave: Cave, time: Minute) -> Bool {
  machine.fits(cave.kit)
    and Week(machine, cave.site).frames.find_where(it => it.height_cm >= cave.site.depth_cm) == time
}

// The kept machine, once a week's run has shown that it makes the time.
pub fn Best.usable_machine(self, cave: Cave) -> Design? {
  claim result
    == if @machine is some(kept) and makes_time(kept, cave, @time) { @machine } else { none }

  machine = try @machine
  if not machine.fits(cave.kit) { return none }
  trial = Week(machine, cave.site)
  if trial.lifts_bucket_out() and trial.last_minute() == @time { machine } else { none }
}

// The time that a week sets in this cave. Only a week in the cave's own weather sets one.
pub fn winning_time(week: Week, cave: Cave) -> Minute? {
  claim result
    == if week.site == cave.site {
      week.frames.find_where(it => it.height_cm >= cave.site.depth_cm)
    } else {
      none
    }

  if week.site == cave.site and week.lifts_bucket_out() { week.last_minute() } else { none }
}

// Whatever the box says, no time is set that its machine wouldn't make in the cave's own weather.
pub proof fn a_time_can_be_made_again(machine: Design, cave: Cave, has_clear_skies: Bool) {
  spec week = Week(machine, cave.site_with(has_clear_skies))

  require machine.fits(cave.kit), Week(machine, cave.site_with(has_clear_skies)) returns _

  claim if winning_time(week, cave) is some(time) { makes_time(machine, cave, time) }
}

// The best, after this machine has had the bucket out at this time.
pub fn after_win(before: Best?, machine: Design, time: Minute, cave: Cave) -> Best {
  // A time never gets worse, and never goes with another run's machine.
  claim result.time == min(time, before?.time else time)
  claim result == before or result == Best { time, machine }

  // Only a better time costs the player a usable machine.
  claim if before is some(best) and best.time <= time and best.usable_machine(cave) is not none {
    result == best
  }

  // A run that equals or beats the best is kept, unless a usable machine has that time already.
  claim if result.time == time {
    result == Best { time, machine } or result.usable_machine(cave) is not none
  }

  won = Best { time, machine }
  best = before else return won
  if best == won or best.time < time { return best }
  if best.time == time and best.usable_machine(cave) is not none { best } else { won }
}

// Of two bests for one cave, the one with the sooner time, and the first if they tie.
pub fn sooner(first: Best?, second: Best?) -> Best? {
  claim result == first or result == second
  claim if first is some(best) {
    result is some(kept) and (kept == best or kept.time < best.time)
  }

  claim if second is some(best) { result is some(kept) and kept.time <= best.time }

  (one, other) = (first else return second, second else return first)
  if other.time < one.time { other } else { one }
}
