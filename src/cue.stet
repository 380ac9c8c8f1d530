// A cue is a group of effects that play together.
import ./input { Positive }
import ./layer { Layer, Percent, scaled }
import ./pose { Pose }
import ./sums { neutral_poses_add_up, sum_of }

// The layer that has the window may be delayed by any number of ticks below `start_count`.
pub data Window { layer: Size, start_count: StartCount }
pub type StartCount = Int where it >= 1

// The cue's strength applies on top of each layer's own. A cue with windows plays at its earliest
// starts here, and timings.timed gives it at the others.
pub data Cue {
  name: Text,
  layers: List<Layer>,
  strength: Percent = 100,
  windows: List<Window> = [],
}

pub fn Cue.pose_at(self, tick: Int, tick_hz: Positive) -> Pose {
  claim never panics
  claim identical(
    result,
    scaled(sum_of(@layers.map(layer => layer.pose_at(tick, tick_hz))), @strength),
  )

  var total = pose.neutral
  for layer in @layers { total += layer.pose_at(tick, tick_hz) }
  scaled(total, @strength)
}

// A cue runs from tick 0 until the cabin is at rest again. After the last effect's last tick, that
// takes one tick to return to neutral, and one to stop there.
pub fn Cue.tick_count(self, tick_hz: Positive) -> Int {
  claim never panics
  claim every layer in @layers { result > layer.last_tick(tick_hz) + 2 }
  claim result >= 3
  claim result == 3 or any layer in @layers { result == layer.last_tick(tick_hz) + 3 }

  var last_tick = 0
  for layer in @layers { last_tick = max(last_tick, layer.last_tick(tick_hz)) }
  last_tick + 3
}

// The cabin is at neutral before tick 0, in the cue's last two ticks, and ever after.
pub proof fn is_neutral_outside(cue: Cue, tick: Int, tick_hz: Positive) {
  require Int.min_value() <= tick <= Int.max_value()
  require tick < 0 or tick >= cue.tick_count(tick_hz) - 2

  claim if cue.pose_at(tick, tick_hz) returns posed { identical(posed, pose.neutral) }

  if cue.pose_at(tick, tick_hz) returns _ {
    poses = cue.layers.map(layer => layer.pose_at(tick, tick_hz))
    neutral_poses_add_up(poses)
    neutral_scales_to_neutral(cue.strength)
  }
}

proof fn neutral_scales_to_neutral(strength: Percent) {
  claim identical(scaled(pose.neutral, strength), pose.neutral)
}
