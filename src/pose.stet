// Where the cabin is, as an offset from its neutral position.
import vectors { Vec3, vec3 }

pub type Point = Vec3<F64>

// Surge, sway and heave are millimeters along x, y and z. Roll, pitch and yaw are degrees about
// those axes. Poses are added and scaled one axis at a time.
pub data Pose {
  surge: F64 = 0.0,
  sway: F64 = 0.0,
  heave: F64 = 0.0,
  roll: F64 = 0.0,
  pitch: F64 = 0.0,
  yaw: F64 = 0.0,
}

pub Pose is vector

pub const neutral = Pose {}

// An offset that rounds to 0.000 doesn't count, since it can come from floating-point error alone.
pub fn Pose.is_off_neutral(self) -> Bool {
  [@surge, @sway, @heave, @roll, @pitch, @yaw].any(offset => offset.abs() >= 0.0005)
}

// Says whether some axis is above both of the other poses, or below both, by more than 1 mm or 0.1
// degree.
pub fn Pose.is_far_beyond(self, a: Pose, b: Pose) -> Bool {
  [
    (@surge, a.surge, b.surge, 1.0),
    (@sway, a.sway, b.sway, 1.0),
    (@heave, a.heave, b.heave, 1.0),
    (@roll, a.roll, b.roll, 0.1),
    (@pitch, a.pitch, b.pitch, 0.1),
    (@yaw, a.yaw, b.yaw, 0.1),
  ].any(((own, one, other, margin)) => {
    exceeds(own - one, own - other, margin) or exceeds(one - own, other - own, margin)
  })
}

// Rounding is slow, so it's left for the few differences that it could matter to.
fn exceeds(a: F64, b: F64, margin: F64) -> Bool {
  a > margin and b > margin and min(a, b).round_to(3) > margin
}

// Rounds each axis to 0.001.
pub fn Pose.rounded(self) -> Pose {
  Pose {
    surge: @surge.round_to(3),
    sway: @sway.round_to(3),
    heave: @heave.round_to(3),
    roll: @roll.round_to(3),
    pitch: @pitch.round_to(3),
    yaw: @yaw.round_to(3),
  }
}

// A pose with its sines and cosines worked out, so that all six joints can share them.
pub type Placement { x_axis: Point, y_axis: Point, z_axis: Point, shift: Point }

// The cabin turns as an aircraft does: by yaw, then by pitch, then by roll, each about its own
// axes.
pub fn Pose.placement(self) -> Placement {
  (sin_roll, cos_roll) = sin_cos(@roll)
  (sin_pitch, cos_pitch) = sin_cos(@pitch)
  (sin_yaw, cos_yaw) = sin_cos(@yaw)

  // These are the cabin's y and z axes after yaw and pitch, and before roll.
  across = vec3(-sin_yaw, cos_yaw, 0.0)
  upright = vec3(cos_yaw * sin_pitch, sin_yaw * sin_pitch, cos_pitch)

  Placement {
    x_axis: vec3(cos_yaw * cos_pitch, sin_yaw * cos_pitch, -sin_pitch),
    y_axis: across * cos_roll + upright * sin_roll,
    z_axis: upright * cos_roll - across * sin_roll,
    shift: vec3(@surge, @sway, @heave),
  }
}

fn sin_cos(degrees: F64) -> (F64, F64) {
  radians = degrees.to_radians()
  (radians.sin(), radians.cos())
}

// Returns where a point of the cabin goes. Both are measured from the pivot's neutral position.
pub fn Placement.move(self, point: Point) -> Point {
  @shift + @x_axis * point.x + @y_axis * point.y + @z_axis * point.z
}
