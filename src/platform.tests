import vectors { vec3 }
import ./fixtures { upright_platform }

test "a shift changes the lengths as Pythagoras says" {
  platform = upright_platform()
  expect platform.lengths(pose.neutral) == [1000.0; 6]
  expect platform.lengths(Pose { heave: -30.0 }) == [970.0; 6]
  expect platform.lengths(Pose { surge: 200.0, sway: -300.0, heave: -400.0 }) == [700.0; 6]
}

test "the cabin tilts about the pivot" {
  // The second leg's top goes from (0, 500, 1000) to (0, 0, 1500), and the fifth's to (0, 0, 500).
  lengths = upright_platform().lengths(Pose { roll: 90.0 })
  expect lengths[1].is_near(F64(500).hypot(1500.0), 1e-9)
  expect lengths[4].is_near(F64(500).hypot(500.0), 1e-9)
}

test "a pivot that's off the floor's center carries the cabin's joints with it" {
  platform = Platform { ..upright_platform(), pivot: vec3(200.0, -300.0, 1000.0) }
  expect platform.lengths(Pose { heave: -400.0 }) == [700.0; 6]
  expect platform.lengths(Pose { surge: -200.0, sway: 300.0 }) == [1000.0; 6]
}
