// Compares and counts times that are given in ticks. Such a time needn't be a whole number.

// Times within a thousandth of a tick are the same moment. The little extra keeps floating-point
// error from ruling out exactly a thousandth.
pub const tick_tolerance = 1e-3 + 1e-8

// Takes two times in ticks.
pub fn is_same_moment(a: F64, b: F64) -> Bool { a - tick_tolerance <= b <= a + tick_tolerance }

pub fn whole_ticks(ticks: F64) -> Int {
  ticks.to_int(0, 1 << 62) else panic("times and tick rates are at most a billion")
}
