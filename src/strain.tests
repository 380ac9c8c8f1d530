import ./fixtures { heave_cue, layer_of, upright_platform }

fn slow_heave(height: Int) -> Cue {
  Cue { name: "slow", layers: [layer_of("time_s,heave_mm\n0,0\n10,{height}\n20,0")] }
}

test "travel is a share of the room that a leg has on that side of neutral" {
  var platform = upright_platform()
  platform.legs[2].limits.min_length = 950.0
  expect find_worst(platform, slow_heave(-75))
    == Strain { leg: 2, limit: :min_length, tick: 100, value: 925.0, share: 1.5 }
  expect find_worst(platform, slow_heave(75))
    == Strain { leg: 0, limit: :max_length, tick: 100, value: 1075.0, share: 0.75 }
}

test "limits are compared by shares, and not by amounts" {
  var platform = upright_platform()
  platform.legs[1].limits.max_acceleration = 800.0  // This is 200 over, or a quarter.
  platform.legs[5].limits.max_speed = 25.0          // This is only 25 over, but double.
  expect find_worst(platform, heave_cue([0, -5, 0]))
    == Strain { leg: 5, limit: :speed, tick: 1, value: 50.0, share: 2.0 }
}

test "a cue that doesn't move has no worst leg" {
  expect find_worst(upright_platform(), heave_cue([0, 0])) is none
}
