// Each leg's length, speed and acceleration at a tick of a cue.
import ./cue { Cue, is_neutral_outside }
import ./input { Positive }
import ./platform { LegIndex, Lengths, Platform, leg_count, per_leg }
import ./pose

// These are in millimeters and seconds. Speed is positive while the leg extends.
pub data Reading { length: F64, speed: F64, acceleration: F64 }

// Readings are rounded to this many places before anything judges or prints them. Otherwise a leg
// that moves at exactly its limit would fail at scattered ticks, on floating-point error alone.
pub const places = 3

// Takes a leg's lengths at three ticks in a row. Speed is the change in length since the tick
// before, and acceleration is the change in speed. A central difference would be smoother, but it
// can't see a shake that reverses at every tick.
fn measure(earlier: F64, previous: F64, current: F64, tick_hz: Positive) -> Reading {
  claim identical(result.length, current.round_to(places))
  claim if earlier.is_finite() and identical(earlier, previous) and identical(previous, current) {
    result.speed == 0.0 and result.acceleration == 0.0
  }

  previous_speed = (previous - earlier) * tick_hz
  speed = (current - previous) * tick_hz
  Reading {
    length: current.round_to(places),
    speed: speed.round_to(places),
    acceleration: ((speed - previous_speed) * tick_hz).round_to(places),
  }
}

pub fn readings_at(platform: Platform, cue: Cue, tick: Int) -> [Reading; leg_count] {
  // A leg is measured from the pose of the whole cue, in which its effects are already added.
  claim every leg: LegIndex {
    identical(
      result[leg],
      measure(
        platform.lengths(cue.pose_at(tick - 2, platform.tick_hz))[leg],
        platform.lengths(cue.pose_at(tick - 1, platform.tick_hz))[leg],
        platform.lengths(cue.pose_at(tick, platform.tick_hz))[leg],
        platform.tick_hz,
      ),
    )
  }

  hz = platform.tick_hz
  earlier = platform.lengths(cue.pose_at(tick - 2, hz))
  previous = platform.lengths(cue.pose_at(tick - 1, hz))
  current = platform.lengths(cue.pose_at(tick, hz))
  per_leg(leg => measure(earlier[leg], previous[leg], current[leg], hz))
}

pub fn neutral_lengths(platform: Platform) -> Lengths {
  claim every leg: LegIndex {
    identical(result[leg], platform.lengths(pose.neutral)[leg].round_to(places))
  }

  lengths = platform.lengths(pose.neutral)
  per_leg(leg => lengths[leg].round_to(places))
}

// Every leg can move both ways from neutral.
pub spec fn has_room_to_move(platform: Platform) -> Bool {
  every leg: LegIndex {
    limits = platform.legs[leg].limits
    limits.min_length < neutral_lengths(platform)[leg] < limits.max_length
      and limits.max_speed > 0.0
      and limits.max_acceleration > 0.0
  }
}

// Before tick 0 and after a cue's last tick, every leg stands still at its neutral length.
pub proof fn is_at_rest_outside(platform: Platform, cue: Cue, tick: Int, leg: LegIndex) {
  require Int.min_value() + 2 <= tick <= Int.max_value()
  require tick < 0 or tick >= cue.tick_count(platform.tick_hz)
  require neutral_lengths(platform)[leg].is_finite()

  claim if readings_at(platform, cue, tick) returns readings {
    readings[leg].length == neutral_lengths(platform)[leg]
      and readings[leg].speed == 0.0
      and readings[leg].acceleration == 0.0
  }

  is_neutral_outside(cue, tick, platform.tick_hz)
  is_neutral_outside(cue, tick - 1, platform.tick_hz)
  is_neutral_outside(cue, tick - 2, platform.tick_hz)
  rounding_keeps_infinities(platform.lengths(pose.neutral)[leg])
}

proof fn rounding_keeps_infinities(length: F64) {
  claim if length.round_to(places).is_finite() { length.is_finite() }
}
