// Each leg's length, speed and acceleration at a tick of a cue.
import ./cue { Cue }
import ./platform { Lengths, Platform, leg_count, per_leg }
import ./pose

// These are in millimeters and seconds. Speed is positive while the leg extends.
pub data Reading { length: F64, speed: F64, acceleration: F64 }

// Readings are rounded to this many places before anything judges or prints them. Otherwise a leg
// that moves at exactly its limit would fail at scattered ticks, on floating-point error alone.
pub const places = 3

// Speed is the change in length since the tick before, and acceleration is the change in speed. A
// central difference would be smoother, but it can't see a shake that reverses at every tick.
pub fn readings_at(platform: Platform, cue: Cue, tick: Int) -> [Reading; leg_count] {
  hz = platform.tick_hz
  earlier = platform.lengths(cue.pose_at(tick - 2, hz))
  previous = platform.lengths(cue.pose_at(tick - 1, hz))
  current = platform.lengths(cue.pose_at(tick, hz))

  per_leg(leg => {
    previous_speed = (previous[leg] - earlier[leg]) * hz
    speed = (current[leg] - previous[leg]) * hz
    Reading {
      length: current[leg].round_to(places),
      speed: speed.round_to(places),
      acceleration: ((speed - previous_speed) * hz).round_to(places),
    }
  })
}

pub fn neutral_lengths(platform: Platform) -> Lengths {
  lengths = platform.lengths(pose.neutral)
  per_leg(leg => lengths[leg].round_to(places))
}
