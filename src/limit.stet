// The four limits that each leg has, and what it means to break one.
import ./motion { Reading }
import ./platform { Limits }

pub table Limit | fault: Str             | allowance: Str       | unit: Str {
  min_length    | "too short"            | "inward travel"      | "mm"
  max_length    | "too long"             | "outward travel"     | "mm"
  speed         | "too fast"             | "speed limit"        | "mm/s"
  acceleration  | "accelerates too hard" | "acceleration limit" | "mm/s^2"
}

pub const limit_count = Limit.all.size

pub fn Limit.bound(self, limits: Limits) -> F64 {
  match self {
    :min_length => limits.min_length
    :max_length => limits.max_length
    :speed => limits.max_speed
    :acceleration => limits.max_acceleration
  }
}

// Returns the part of a reading that this limit is about, whichever way the leg is moving.
pub fn Limit.value(self, reading: Reading) -> F64 {
  match self {
    :min_length | :max_length => reading.length
    :speed => reading.speed.abs()
    :acceleration => reading.acceleration.abs()
  }
}

// This is written with `not`, so that a value that isn't a number is beyond every bound.
pub fn Limit.is_beyond(self, value: F64, bound: F64) -> Bool {
  not (if self is :min_length { value >= bound } else { value <= bound })
}

pub fn Limit.is_broken(self, reading: Reading, limits: Limits) -> Bool {
  // A finding is filed under the limit that the reading really breaks.
  claim result == not match self {
    :min_length => limits.min_length <= reading.length
    :max_length => reading.length <= limits.max_length
    :speed => reading.speed.abs() <= limits.max_speed
    :acceleration => reading.acceleration.abs() <= limits.max_acceleration
  }

  @is_beyond(@value(reading), @bound(limits))
}

// Says what passing means, apart from the code above.
pub spec fn is_within(reading: Reading, limits: Limits) -> Bool {
  limits.min_length <= reading.length <= limits.max_length
    and reading.speed.abs() <= limits.max_speed
    and reading.acceleration.abs() <= limits.max_acceleration
}

pub fn breaks_none(reading: Reading, limits: Limits) -> Bool {
  claim result == is_within(reading, limits)
  claim result == every limit: Limit { not limit.is_broken(reading, limits) }

  not Limit.all.any(limit => limit.is_broken(reading, limits))
}
