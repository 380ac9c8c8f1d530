import ./cue { Cue }
import ./fixtures { layer_of }

test "a row counts as on a tick within a thousandth of a tick, and no further" {
  tick_hz = each(0.5, 10.0, 1000.0)
  start = each(0.0, 2.0)
  (miss, height) = each((0.0, 5.0), (0.9e-6, 5.0), (1e-3, 5.0), (1.001e-3, 0.0), (0.05, 0.0))

  // The first row is just after tick 3, and the last is just before tick 5.
  rows = "{(3.0 - start + miss) / tick_hz},5\n{(5.0 - start - miss) / tick_hz},5"
  layer = Layer { ..layer_of("time_s,heave_mm\n{rows}"), start: start / tick_hz }
  cue = Cue { name: "near", layers: [layer] }
  expect List.filled_by(7, tick => cue.pose_at(tick, tick_hz).heave)
    == [0.0, 0.0, 0.0, height, 5.0, height, 0.0]
  expect cue.tick_count(tick_hz) == if height == 0.0 { 7 } else { 8 }
}

type Hertz = Int where 1 <= it <= 2000
type Tick = Int where 4 <= it <= 1_000_000

// These are in millionths of a tick.
type Miss = Int where -1000 <= it <= 1000
type Gap = Int where 1 <= it <= 2_000_000

test "a first or last row near a tick is played there in full, however close its neighbor is" (
  rate: Hertz,
  tick: Tick,
  miss: Miss,
  gap: Gap,
) {
  hz = F64(rate)
  start = each(0, tick - 3)
  time = (F64(tick - start) + F64(miss) / 1e6) / hz
  step = F64(gap) / 1e6 / hz
  rows = each("{time},900\n{time + step},0", "{time - step},0\n{time},900")
  layer = Layer { ..layer_of("time_s,heave_mm\n{rows}"), start: F64(start) / hz }
  expect Cue { name: "jolt", layers: [layer] }.pose_at(tick, hz) == Pose { heave: 900.0 }
}

test "a neutral first or last row near a tick is played there, unless its neighbor is too close" (
  rate: Hertz,
  tick: Tick,
  miss: Miss,
  drawn: Gap,
) {
  hz = F64(rate)
  start = each(0, tick - 3)
  gap = each(drawn, 2000, 2001)
  time = (F64(tick - start) + F64(miss) / 1e6) / hz
  step = F64(gap) / 1e6 / hz

  // The second number is how far the tick is from the neutral row, toward its neighbor.
  (rows, inside) = each(
    ("{time},0\n{time + step},900\n{time + 3.0 / hz},900", -miss),
    ("0,900\n{time - step},900\n{time},0", miss),
  )

  layer = Layer { ..layer_of("time_s,heave_mm\n{rows}"), start: F64(start) / hz }
  height = Cue { name: "jolt", layers: [layer] }.pose_at(tick, hz).heave
  if gap > 2000 {
    expect height == 0.0
  } else {
    expect height.is_near(900.0 * F64(inside.clamp(0, gap)) / F64(gap), 0.5)
  }
}

test "a first or last row at neutral doesn't hide a jolt on the same tick" {
  rows = each("0,0\n0.1,900\n0.10005,0", "0.09995,0\n0.1,900\n0.2,0", "0.1,0\n0.10005,900")
  cue = Cue { name: "edge", layers: [layer_of("time_s,heave_mm\n{rows}")] }
  expect cue.pose_at(1, 10.0) == Pose { heave: 900.0 }
}

test "six decimals put a first and a last row on their ticks, up to 2,000 Hz" (
  rate: Hertz,
  tick: Tick,
) {
  hz = F64(rate)
  rows = "{(F64(tick) / hz).to_fixed(6)},5\n{(F64(tick + 1) / hz).to_fixed(6)},900"
  cue = Cue { name: "exported", layers: [layer_of("time_s,heave_mm\n{rows}")] }
  expect List.filled_by(4, at => cue.pose_at(tick - 1 + at, hz).heave) == [0.0, 5.0, 900.0, 0.0]
}
