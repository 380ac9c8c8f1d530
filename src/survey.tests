import ./fixtures { heave_layer, layer_of, upright_platform, with_windows }
import ./layer { Layer }

// One of these passes, and two fail if they start together.
fn bump(tick: Int) -> Layer { Layer { ..heave_layer([0, 7, 0]), start: F64(tick) / 10.0 } }

fn span(first: Int, last: Int) -> Span { Span { first, last } }

test "consecutive failing starts are one span, and one passing start splits them" {
  expect spans([true, true, false, true, false, false, true])
    == [span(0, 1), span(3, 3), span(6, 6)]
}

test "a window fails only where it meets another effect, and the first of equals is the worst" {
  cue = with_windows([(bump(3), 0), (bump(9), 0), (bump(0), 12)])
  expect run(upright_platform(), cue) == Survey {
    checked: 12,
    failed: 2,
    worst_timing: 3,
    failing_starts: [[span(3, 3), span(9, 9)]],
  }
}

test "a start can fail if it does with any start of another window" {
  expect run(upright_platform(), with_windows([(bump(0), 5), (bump(3), 4)])) == Survey {
    checked: 20,
    failed: 2,
    worst_timing: 12,
    failing_starts: [[span(3, 4)], [span(0, 1)]],
  }
}

test "a timing that fails is worse than an earlier one with the same share that passes" {
  // The first leg is at exactly its outward limit in every timing. The second is past its inward
  // one only when the two dips are added, and by too little to show in the share.
  var platform = upright_platform()
  for edit leg in platform.legs { leg.limits.min_length = 50.0 }
  platform.legs[1].limits.min_length = 100.00000000000001
  rise = layer_of("time_s,heave_mm\n50,0\n52,100\n54,0")
  dip = layer_of("time_s,heave_mm\n0,0\n20,-450\n40,0")
  cue = with_windows([(rise, 0), (Layer { ..dip, start: 0.1 }, 0), (dip, 3)])
  expect grade.each_timing(platform, cue).map(each => F64(each.share)) == [1.0, 1.0, 1.0]
  expect run(platform, cue).worst_timing == 1
}
