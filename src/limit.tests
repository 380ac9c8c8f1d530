import ./fixtures { upright_platform }

fn broken(length: F64, speed: F64, acceleration: F64) -> List<Limit> {
  limits = upright_platform().legs[0].limits
  Limit.all.filter(limit => limit.is_broken(Reading { length, speed, acceleration }, limits))
}

test "a reading that's exactly at a limit passes" {
  expect broken(each(900.0, 1100.0), each(-200.0, 200.0), each(-1500.0, 1500.0)).is_empty()
}

test "the least bit more breaks just that limit" {
  expect broken(899.999, 0.0, 0.0) == [:min_length]
  expect broken(1100.001, 0.0, 0.0) == [:max_length]
  expect broken(1000.0, each(-200.001, 200.001), 0.0) == [:speed]
  expect broken(1000.0, 0.0, each(-1500.001, 1500.001)) == [:acceleration]
}

test "what isn't a number never passes" {
  expect broken(F64.nan(), F64.nan(), F64.nan()) == Limit.all
}
