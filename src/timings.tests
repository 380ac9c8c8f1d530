import ./fixtures { cue_of, heave_layer, with_windows }

test "every choice of starts is one timing, and the first window changes slowest" {
  windows = [2, 1, 3].map(starts => Window { layer: 0, start_count: starts })
  expect List.filled_by(count(windows), timing => delays(windows, timing))
    == [[0, 0, 0], [0, 0, 1], [0, 0, 2], [1, 0, 0], [1, 0, 1], [1, 0, 2]]
}

test "a cue with no window has one timing, which is the cue" {
  cue = cue_of([heave_layer([0, 5]), Layer { ..heave_layer([5, 0]), start: 0.1 }])
  expect count(cue.windows) == 1 and timed(cue, 0, 10.0) == cue
}

test "an effect that moves with another is delayed by as much, from its own start" {
  bump = heave_layer([0, 5, 0])
  var cue = with_windows([(bump, 4), (Layer { ..bump, start: 1.0 }, 0), (bump, 0), (bump, 2)])
  cue.layers[1].window = 0
  expect timed(cue, 7, 10.0).layers.map(layer => F64(layer.start)) == [0.3, 1.3, 0.0, 0.1]
}

test "each timing has its own handovers" {
  down = Layer { ..heave_layer([5, 0]), start: each(0.0, 0.1) }
  cue = with_windows([(heave_layer([0, 5]), 2), (down, 3)])
  expect List.filled_by(6, timing => timed(cue, timing, 10.0).layers[0].gives_way)
    == if down.start == 0.0 {
      [false, true, false, false, false, true]
    } else {
      [true, false, false, false, true, false]
    }
}
