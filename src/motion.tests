import ./fixtures { heave_cue, layer_of, upright_platform }

fn first_leg(cue: Cue) -> List<Reading> {
  platform = upright_platform()
  List.filled_by(cue.tick_count(platform.tick_hz), tick => readings_at(platform, cue, tick)[0])
}

test "the jumps from rest and back to it are measured" {
  readings = first_leg(heave_cue([5, 15, 15]))
  expect readings.map(each => each.length) == [1005.0, 1015.0, 1015.0, 1000.0, 1000.0]
  expect readings.map(each => each.speed) == [50.0, 100.0, 0.0, -150.0, 0.0]
  expect readings.map(each => each.acceleration) == [500.0, 500.0, -1000.0, -1500.0, 1500.0]
}

test "a shake that reverses at every tick has a speed" {
  expect first_leg(heave_cue([0, 9, 0, 9, 0])).map(each => each.speed)
    == [0.0, 90.0, -90.0, 90.0, -90.0, 0.0, 0.0]
}

test "a steady ramp reads as one speed, without floating-point error" {
  ramp = Cue { name: "ramp", layers: [layer_of("time_s,heave_mm\n0,0\n3,99.9")] }
  expect first_leg(ramp)[2..31].all(each => each.speed == 33.3 and each.acceleration == 0.0)
}

test "speed grows with the tick rate, and acceleration with its square" {
  (tick_hz, speed, acceleration) = each((0.5, 1.0, 0.5), (12.5, 25.0, 312.5), (1000.0, 2e3, 2e6))
  platform = Platform { ..upright_platform(), tick_hz }
  expect readings_at(platform, heave_cue([2, 2]), 0)[0]
    == Reading { length: 1002.0, speed, acceleration }
}

test "each reading is rounded to 0.001, from lengths that weren't" {
  cue = Cue { name: "tiny", layers: [layer_of("time_s,heave_mm\n0,0.0012341\n0.1,0.0037779")] }
  expect first_leg(cue)[..2] == [
    Reading { length: 1000.001, speed: 0.012, acceleration: 0.123 },
    Reading { length: 1000.004, speed: 0.025, acceleration: 0.131 },
  ]
}
