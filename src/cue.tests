import ./fixtures { heave_layer, layer_of }

fn heights(cue: Cue, tick_hz: Positive = 10.0) -> List<F64> {
  List.filled_by(cue.tick_count(tick_hz), tick => cue.pose_at(tick, tick_hz).heave)
}

test "effects that overlap are added, each from its own start" {
  late = Layer { ..heave_layer([1, 2, -8]), start: 0.2 }
  cue = Cue { name: "both", layers: [heave_layer([0, 10, 20, 30]), late] }
  expect heights(cue).map(height => height.round_to(9)) == [0.0, 10.0, 21.0, 32.0, -8.0, 0.0, 0.0]
}

test "a layer's strength and the cue's multiply, on tilts as on shifts" {
  half = Layer { ..layer_of("time_s,sway_mm,pitch_deg\n0,80,8\n1,80,8"), strength: 50 }
  cue = Cue { name: "both", layers: [half, heave_layer([4, 4])], strength: 25 }
  expect cue.pose_at(1, 10.0) == Pose { sway: 10.0, heave: 1.0, pitch: 1.0 }
}

test "an effect adds nothing before its first row or after its last" {
  cue = Cue { name: "step", layers: [layer_of("time_s,heave_mm\n0.15,5\n0.35,5")] }
  expect heights(cue) == [0.0, 0.0, 5.0, 5.0, 0.0, 0.0]
  expect cue.pose_at(-1, 10.0) == pose.neutral
}

test "rows that fall on ticks are played, however their times round" (start: u8, first: u8) {
  times = "{F64(first) / 100.0},5\n{F64(Int(first) + 1) / 100.0},5"
  layer = Layer { ..layer_of("time_s,heave_mm\n{times}"), start: F64(start) / 100.0 }
  expect heights(Cue { name: "blip", layers: [layer] }, 100.0)
    == List.filled(Int(start) + Int(first), 0.0) + [5.0, 5.0, 0.0, 0.0]
}

test "the latest times at the fastest rate can still be counted" {
  layer = Layer { ..layer_of("time_s,heave_mm\n0,0\n1e9,0"), start: 1e9 }
  expect Cue { name: "long", layers: [layer] }.tick_count(1e9) == 2_000_000_000_000_000_003
}
