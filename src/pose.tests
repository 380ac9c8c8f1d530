import extra/space

fn is_near(a: Point, b: Point) -> Bool { (a - b).length() < 1e-9 }

test "each axis moves a point by the right-hand rule" {
  point = vec3(1.0, 2.0, 3.0)
  expect neutral.placement().move(point) == point
  expect Pose { surge: 10.0, sway: 20.0, heave: 30.0 }.placement().move(point)
    == vec3(11.0, 22.0, 33.0)
  expect is_near(Pose { roll: 90.0 }.placement().move(point), vec3(1.0, -3.0, 2.0))
  expect is_near(Pose { pitch: 90.0 }.placement().move(point), vec3(3.0, 2.0, -1.0))
  expect is_near(Pose { yaw: 90.0 }.placement().move(point), vec3(-2.0, 1.0, 3.0))
}

test "a tilt doesn't turn the direction of a shift" {
  moved = Pose { surge: 10.0, yaw: 90.0 }.placement().move(vec3(1.0, 0.0, 0.0))
  expect is_near(moved, vec3(10.0, 1.0, 0.0))
}

test "turning agrees with a library's quaternions" (angles: [i16; 3], parts: [i8; 3]) {
  (roll, pitch, yaw) = (F64(angles[0]) / 7.0, F64(angles[1]) / 7.0, F64(angles[2]) / 7.0)
  point = vec3(F64(parts[0]), F64(parts[1]), F64(parts[2]))
  turn = space.Quat.from_euler(:zyx, yaw.to_radians(), pitch.to_radians(), roll.to_radians())
  expect is_near(Pose { roll, pitch, yaw }.placement().move(point), turn.rotate(point))
}
