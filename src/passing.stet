// What it means for a tick, a cue or a timing to pass.
import ./cue { Cue }
import ./limit
import ./motion { Reading }
import ./platform { Platform, leg_count }
import ./timings

pub fn tick_passes(platform: Platform, cue: Cue, tick: Int) -> Bool {
  claim result == every leg in 0..leg_count {
    limit.is_within(motion.readings_at(platform, cue, tick)[leg], platform.legs[leg].limits)
  }

  are_within(platform, motion.readings_at(platform, cue, tick))
}

pub fn are_within(platform: Platform, readings: [Reading; leg_count]) -> Bool {
  claim result
    == every leg in 0..leg_count { limit.is_within(readings[leg], platform.legs[leg].limits) }

  for leg in 0..leg_count {
    if not limit.breaks_none(readings[leg], platform.legs[leg].limits) { return false }
  }

  true
}

pub spec fn every_tick_passes(platform: Platform, cue: Cue) -> Bool {
  every tick in 0..cue.tick_count(platform.tick_hz) { tick_passes(platform, cue, tick) }
}

pub spec fn timing_passes(platform: Platform, cue: Cue, timing: Int) -> Bool {
  every_tick_passes(platform, timings.timed_spec(cue, timing, platform.tick_hz))
}
