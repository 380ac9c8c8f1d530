// Which ticks one effect of a cue plays at, and the pose that it adds at each.
import ./effect { Effect }
import ./input { Positive, Seconds }
import ./pose { Pose }
import ./ticks { is_same_moment, tick_tolerance, whole_ticks }

pub type Percent = Int where 1 <= it <= 100

// One effect's part in a cue.
pub data Layer {
  name: Text,
  effect: Frozen<Effect>,
  start: Seconds = 0.0,
  strength: Percent = 100,
  gives_way: Bool = false,  // Another effect plays its last tick instead. See handover.mark.
  window: Size? = none,     // Which of the cue's windows delays it, whether its own or another's.
}

// These are the times of the first and last rows in the cue, in ticks.
pub fn Layer.begins(self, tick_hz: Positive) -> F64 { (@start + @effect.first().time) * tick_hz }
pub fn Layer.ends(self, tick_hz: Positive) -> F64 { (@start + @effect.last().time) * tick_hz }

pub fn Layer.first_tick(self, tick_hz: Positive) -> Int {
  claim never panics

  whole_ticks((@begins(tick_hz) - tick_tolerance).ceil())
}

pub fn Layer.last_tick(self, tick_hz: Positive) -> Int {
  claim never panics

  whole_ticks((@ends(tick_hz) + tick_tolerance).floor())
}

// Returns false if the effect adds nothing at any tick from `first` to `last`.
pub fn Layer.plays_in(self, first: Int, last: Int, tick_hz: Positive) -> Bool {
  claim never panics

  @first_tick(tick_hz) <= last and first <= @last_tick(tick_hz)
}

// An effect adds nothing before its first row, after its last, or at a tick that it hands over.
pub fn Layer.pose_at(self, tick: Int, tick_hz: Positive) -> Pose {
  if tick < @first_tick(tick_hz) or tick > @last_tick(tick_hz) { return pose.neutral }
  if @gives_way and tick == @last_tick(tick_hz) { return pose.neutral }
  scaled(@full_pose_at(tick, tick_hz), @strength)
}

// A first or last row that's on the tick is played as written, since a steep edge could hide it
// otherwise, or leak onto it. But one at neutral mustn't hide a row that crowds it.
pub fn Layer.full_pose_at(self, tick: Int, tick_hz: Positive) -> Pose {
  if is_same_moment(@ends(tick_hz), F64(tick))
      and (@effect.last().pose.is_off_neutral() or not @effect.is_last_crowded(tick_hz)) {
    return @effect.last().pose
  }

  if is_same_moment(@begins(tick_hz), F64(tick))
      and (@effect.first().pose.is_off_neutral() or not @effect.is_first_crowded(tick_hz)) {
    return @effect.first().pose
  }

  @effect.pose_at(F64(tick) / tick_hz - @start)
}

pub fn scaled(pose: Pose, strength: Percent) -> Pose { pose * (F64(strength) / 100.0) }

// A first or last row that's on one of the effect's ticks is played there, unless it's handed over,
// or is at neutral and crowded. If both are on one tick, the last is played.
pub proof fn end_rows_are_played(layer: Layer, tick: Int, tick_hz: Positive) {
  require layer.first_tick(tick_hz) <= tick <= layer.last_tick(tick_hz)
  require not (layer.gives_way and tick == layer.last_tick(tick_hz))

  spec (first, last) = (layer.effect.first().pose, layer.effect.last().pose)
  spec has_first = is_same_moment(layer.begins(tick_hz), F64(tick))
    and (first.is_off_neutral() or not layer.effect.is_first_crowded(tick_hz))
  spec has_last = is_same_moment(layer.ends(tick_hz), F64(tick))
    and (last.is_off_neutral() or not layer.effect.is_last_crowded(tick_hz))

  claim if has_last {
    identical(layer.pose_at(tick, tick_hz), scaled(last, layer.strength))
  }

  claim if has_first and not has_last {
    identical(layer.pose_at(tick, tick_hz), scaled(first, layer.strength))
  }
}
