// Only ticks are checked. These are the three ways in which that can miss an effect's movement.
import ./cue { Cue }
import ./input { Positive }
import ./layer { Layer }
import ./pose
import ./ticks { is_same_moment, whole_ticks }

// A verdict says nothing about such an effect, however violent it is.
pub fn moves_only_between_ticks(layer: Layer, tick_hz: Positive) -> Bool {
  for tick in layer.first_tick(tick_hz)..=layer.last_tick(tick_hz) {
    if layer.full_pose_at(tick, tick_hz).is_off_neutral() { return false }
  }

  layer.effect.moves()
}

// Returns the time in the cue of the first row that's far beyond the effect's poses at the ticks
// around it. Where one of those is outside the rows, `full_pose_at` gives the first or last row.
pub fn first_unchecked_time(layer: Layer, tick_hz: Positive) -> F64? {
  // Many rows may lie between the same two ticks, and share their poses.
  var ticks = (-1.0, -1.0), before = pose.neutral, after = pose.neutral
  for row in layer.effect.keyframes {
    time = layer.start + row.time
    around = ((time * tick_hz).floor(), (time * tick_hz).ceil())
    if around != ticks {
      ticks = around
      before = layer.full_pose_at(whole_ticks(ticks.0), tick_hz)
      after = layer.full_pose_at(whole_ticks(ticks.1), tick_hz)
    }

    if row.pose.is_far_beyond(before, after) { return time }
  }

  none
}

// Says whether a layer has a window of its own, and none of that window's starts is on a tick.
pub fn has_window_between_ticks(cue: Cue, at: Size, tick_hz: Positive) -> Bool {
  window = cue.layers[at].window else return false
  start = cue.layers[at].start * tick_hz
  cue.windows[window].layer == at and not is_same_moment(start, start.round())
}
