// Finds the worst leg, which is the one that uses the largest share of any of its limits.
import ./cue { Cue }
import ./limit { Limit }
import ./motion { Reading }
import ./platform { LegIndex, Lengths, Limits, Platform, leg_count }
import ./player { Player }

// A share of 1 is exactly at the limit.
pub data Strain { leg: LegIndex, limit: Limit, tick: Int, value: F64, share: F64 }

// Travel is measured from the neutral length. That makes a leg at rest use none of any limit, and
// lets travel be compared with speed, since both then grow about in step with a cue's strength.
fn share(limit: Limit, reading: Reading, limits: Limits, neutral_length: F64) -> F64 {
  // A leg that's within a limit never outranks one that breaks a limit.
  claim if limits.min_length < neutral_length < limits.max_length
      and limits.max_speed > 0.0
      and limits.max_acceleration > 0.0 {
    if limit.is_broken(reading, limits) { not (result < 1.0) } else { not (result > 1.0) }
  }

  at_rest = limit.value(Reading { length: neutral_length, speed: 0.0, acceleration: 0.0 })
  (limit.value(reading) - at_rest) / (limit.bound(limits) - at_rest)
}

// The claims use this. The search measures all six legs at once.
pub fn share_at(platform: Platform, cue: Cue, leg: LegIndex, limit: Limit, tick: Int) -> F64 {
  reading = motion.readings_at(platform, cue, tick)[leg]
  share(limit, reading, platform.legs[leg].limits, motion.neutral_lengths(platform)[leg])
}

// A tie goes to the earliest tick, then to the first leg, and then to the first limit. Returns none
// if no leg moves.
pub fn find_worst(platform: Platform, cue: Cue) -> Strain? {
  claim if result is some(found) {
    0 <= found.tick < cue.tick_count(platform.tick_hz)
      and found.share > 0.0
      and found.share == share_at(platform, cue, found.leg, found.limit, found.tick)
      and identical(
        found.value,
        found.limit.value(motion.readings_at(platform, cue, found.tick)[found.leg]),
      )
  }

  claim every tick in 0..cue.tick_count(platform.tick_hz) {
    every leg: LegIndex {
      every limit: Limit {
        not (share_at(platform, cue, leg, limit, tick) > (result?.share else 0.0))
      }
    }
  }

  neutral_lengths = motion.neutral_lengths(platform)
  var worst: Strain? = none, player = Player(platform, cue)
  for tick in 0..cue.tick_count(platform.tick_hz) {
    invariant every seen in 0..tick {
      every leg: LegIndex {
        every limit: Limit {
          not (share_at(platform, cue, leg, limit, seen) > (worst?.share else 0.0))
        }
      }
    }

    readings = player.readings_at(tick)
    if find_over(worst?.share else 0.0, platform, neutral_lengths, readings, tick) is some(worse) {
      worst = worse
    }
  }

  worst
}

pub type Share = F64 where it >= 0.0

// Returns the largest share at one tick, or 0 if no leg moves.
pub fn largest_share(
  platform: Platform,
  neutral_lengths: Lengths,
  readings: [Reading; leg_count],
) -> Share {
  find_over(0.0, platform, neutral_lengths, readings, 0)?.share else 0.0
}

pub fn largest_share_at(platform: Platform, cue: Cue, tick: Int) -> Share {
  claim every leg: LegIndex {
    every limit: Limit { not (share_at(platform, cue, leg, limit, tick) > result) }
  }

  claim result == 0.0 or any leg: LegIndex {
    any limit: Limit { share_at(platform, cue, leg, limit, tick) == result }
  }

  largest_share(platform, motion.neutral_lengths(platform), motion.readings_at(platform, cue, tick))
}

// Returns the largest strain at one tick, if its share is over the threshold.
fn find_over(
  threshold: F64,
  platform: Platform,
  neutral_lengths: Lengths,
  readings: [Reading; leg_count],
  tick: Int,
) -> Strain? {
  claim if result is some(found) {
    found.tick == tick
      and identical(found.value, found.limit.value(readings[found.leg]))
      and found.share > threshold
      and found.share == share(
        found.limit,
        readings[found.leg],
        platform.legs[found.leg].limits,
        neutral_lengths[found.leg],
      )
  }

  claim every leg: LegIndex {
    every limit: Limit {
      not (share(limit, readings[leg], platform.legs[leg].limits, neutral_lengths[leg])
        > (result?.share else threshold))
    }
  }

  var worst: Strain? = none
  for leg, reading in readings {
    invariant every seen in 0..leg {
      every limit: Limit {
        not (share(limit, readings[seen], platform.legs[seen].limits, neutral_lengths[seen])
          > (worst?.share else threshold))
      }
    }

    for limit in Limit.all {
      used = share(limit, reading, platform.legs[leg].limits, neutral_lengths[leg])
      if used > (worst?.share else threshold) {
        worst = Strain { leg, limit, tick, value: limit.value(reading), share: used }
      }
    }
  }

  worst
}

// The worst leg's share is the largest of any tick's.
pub proof fn is_the_worst(platform: Platform, cue: Cue, largest: Share) {
  spec tick_count = cue.tick_count(platform.tick_hz)

  require every tick in 0..tick_count { largest_share_at(platform, cue, tick) <= largest }
  require largest == 0.0
    or any tick in 0..tick_count { largest_share_at(platform, cue, tick) == largest }

  claim if find_worst(platform, cue) returns worst { largest == (worst?.share else 0.0) }
}
