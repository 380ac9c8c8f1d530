// Finds the worst leg, which is the one that uses the largest share of any of its limits.
import ./cue { Cue }
import ./limit { Limit }
import ./motion { Reading }
import ./platform { LegIndex, Limits, Platform }

// A share of 1 is exactly at the limit.
pub data Strain { leg: LegIndex, limit: Limit, tick: Int, value: F64, share: F64 }

// Travel is measured from the neutral length. That makes a leg at rest use none of any limit, and
// lets travel be compared with speed, since both then grow about in step with a cue's strength.
fn share(limit: Limit, reading: Reading, limits: Limits, neutral_length: F64) -> F64 {
  at_rest = limit.value(Reading { length: neutral_length, speed: 0.0, acceleration: 0.0 })
  (limit.value(reading) - at_rest) / (limit.bound(limits) - at_rest)
}

// A tie goes to the earliest tick, then to the first leg, and then to the first limit. Returns none
// if no leg moves.
pub fn find_worst(platform: Platform, cue: Cue) -> Strain? {
  neutral_lengths = motion.neutral_lengths(platform)
  var worst: Strain? = none
  for tick in 0..cue.tick_count(platform.tick_hz) {
    for leg, reading in motion.readings_at(platform, cue, tick) {
      for limit in Limit.all {
        used = share(limit, reading, platform.legs[leg].limits, neutral_lengths[leg])
        if used > (worst?.share else 0.0) {
          worst = Strain { leg, limit, tick, value: limit.value(reading), share: used }
        }
      }
    }
  }

  worst
}
