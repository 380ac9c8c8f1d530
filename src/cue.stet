// A cue is a group of effects that play together.
import ./effect { Effect }
import ./input { Positive, Seconds }
import ./pose { Pose }

pub type Percent = Int where 1 <= it <= 100

// One effect's part in a cue.
pub data Layer { name: Text, effect: Frozen<Effect>, start: Seconds = 0.0, strength: Percent = 100 }

// The cue's strength applies on top of each layer's own.
pub data Cue { name: Text, layers: List<Layer>, strength: Percent = 100 }

// A time this close to a tick, in ticks, is on it. In floats, 0.29 s at 100 Hz is just under 29.
const tick_tolerance = 1e-6

fn Layer.first_tick(self, tick_hz: Positive) -> Int {
  claim never panics

  whole_ticks(((@start + @effect.first().time) * tick_hz - tick_tolerance).ceil())
}

fn Layer.last_tick(self, tick_hz: Positive) -> Int {
  claim never panics

  whole_ticks(((@start + @effect.last().time) * tick_hz + tick_tolerance).floor())
}

fn whole_ticks(ticks: F64) -> Int {
  ticks.to_int(0, 1 << 62) else panic("times and tick rates are at most a billion")
}

// An effect adds nothing before its first row or after its last.
fn Layer.pose_at(self, tick: Int, tick_hz: Positive) -> Pose {
  if tick < @first_tick(tick_hz) or tick > @last_tick(tick_hz) { return pose.neutral }
  scaled(@effect.pose_at(F64(tick) / tick_hz - @start), @strength)
}

fn scaled(pose: Pose, strength: Percent) -> Pose { pose * (F64(strength) / 100.0) }

spec fn sum_of(poses: [Pose]) -> Pose {
  last = poses.last() else return pose.neutral
  sum_of(poses[..poses.size - 1]) + last
}

pub fn Cue.pose_at(self, tick: Int, tick_hz: Positive) -> Pose {
  claim never panics
  claim identical(
    result,
    scaled(sum_of(@layers.map(layer => layer.pose_at(tick, tick_hz))), @strength),
  )

  var total = pose.neutral
  for layer in @layers { total += layer.pose_at(tick, tick_hz) }
  scaled(total, @strength)
}

// A cue runs from tick 0 until the cabin is at rest again. After the last effect's last tick, that
// takes one tick to return to neutral, and one to stop there.
pub fn Cue.tick_count(self, tick_hz: Positive) -> Int {
  claim never panics
  claim every layer in @layers { result > layer.last_tick(tick_hz) + 2 }

  var last_tick = 0
  for layer in @layers { last_tick = max(last_tick, layer.last_tick(tick_hz)) }
  last_tick + 3
}

// The cabin is at neutral before tick 0, in the cue's last two ticks, and ever after.
pub proof fn is_neutral_outside(cue: Cue, tick: Int, tick_hz: Positive) {
  require Int.min_value() <= tick <= Int.max_value()
  require tick < 0 or tick >= cue.tick_count(tick_hz) - 2

  claim if cue.pose_at(tick, tick_hz) returns posed { identical(posed, pose.neutral) }

  if cue.pose_at(tick, tick_hz) returns _ {
    poses = cue.layers.map(layer => layer.pose_at(tick, tick_hz))
    neutral_poses_add_up(poses)
    neutral_scales_to_neutral(cue.strength)
  }
}

proof fn neutral_poses_add_up(poses: [Pose]) {
  require every each in poses { identical(each, pose.neutral) }

  claim identical(sum_of(poses), pose.neutral)

  neutral_adds_nothing()
  if poses.size > 0 { neutral_poses_add_up(poses[..poses.size - 1]) }
}

proof fn neutral_adds_nothing() { claim identical(pose.neutral + pose.neutral, pose.neutral) }

proof fn neutral_scales_to_neutral(strength: Percent) {
  claim identical(scaled(pose.neutral, strength), pose.neutral)
}
