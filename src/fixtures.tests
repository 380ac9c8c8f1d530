// Platforms that the tests share.
import arrays
import vectors { vec3 }
import ./platform { Leg, Limits, Platform }

// Six upright legs, each 1,000 mm long at neutral, so that heave is exactly a leg's change in
// length. A tick is 0.1 s, so a leg may move 20 mm in a tick, and change that by 15 mm in the next.
pub fn upright_platform() -> Platform {
  limits = Limits {
    min_length: 900.0,
    max_length: 1100.0,
    max_speed: 200.0,
    max_acceleration: 1500.0,
  }

  joints = [
    (400.0, 300.0),
    (0.0, 500.0),
    (-400.0, 300.0),
    (-400.0, -300.0),
    (0.0, -500.0),
    (400.0, -300.0),
  ]

  Platform {
    tick_hz: 10.0,
    pivot: vec3(0.0, 0.0, 1000.0),
    legs: arrays.map(joints, ((x, y)) => Leg {
      base: vec3(x, y, 0.0),
      cabin: vec3(x, y, 0.0),
      limits,
    }),
  }
}
