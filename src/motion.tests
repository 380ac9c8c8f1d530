import ./fixtures { heave_cue, layer_of, upright_platform }

fn first_leg(cue: Cue) -> List<Reading> {
  platform = upright_platform()
  List.filled_by(cue.tick_count(platform.tick_hz), tick => readings_at(platform, cue, tick)[0])
}

test "the jumps from rest and back to it are measured" {
  readings = first_leg(heave_cue([5, 15, 15]))
  expect readings.map(each => each.length) == [1005.0, 1015.0, 1015.0, 1000.0, 1000.0]
  expect readings.map(each => each.speed) == [50.0, 100.0, 0.0, -150.0, 0.0]
  expect readings.map(each => each.acceleration) == [500.0, 500.0, -1000.0, -1500.0, 1500.0]
}

test "a shake that reverses at every tick has a speed" {
  expect first_leg(heave_cue([0, 9, 0, 9, 0])).map(each => each.speed)
    == [0.0, 90.0, -90.0, 90.0, -90.0, 0.0, 0.0]
}

test "a steady ramp reads as one speed, without floating-point error" {
  ramp = Cue { name: "ramp", layers: [layer_of("time_s,heave_mm\n0,0\n3,99.9")] }
  expect first_leg(ramp)[2..31].all(each => each.speed == 33.3 and each.acceleration == 0.0)
}
