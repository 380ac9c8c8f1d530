import ./fixtures { heave_cue, heave_layer, layer_of, upright_platform }

// Returns the first and last ticks of the first leg's findings for one limit.
fn spans(cue: Cue, limit: Limit) -> List<(Int, Int)> {
  find(upright_platform(), cue)
    .filter(finding => finding.leg == 0 and finding.limit == limit)
    .map(finding => (finding.first_tick, finding.last_tick))
}

test "consecutive failing ticks are one finding, and one passing tick splits them" {
  expect spans(heave_cue([101, 105, 101, 100, 101, 0]), :max_length) == [(0, 2), (4, 4)]
}

test "a leg that reverses at too high a speed has one finding" {
  expect spans(heave_cue([0, 30, 0, 30, 0]), :speed) == [(1, 4)]
}

test "the two ends of a leg's travel are separate limits" {
  cue = heave_cue([0, 101, -101, 0])
  expect spans(cue, :max_length) == [(1, 1)] and spans(cue, :min_length) == [(2, 2)]
}

test "the peak is the furthest value, at the first tick that has it" {
  findings = find(upright_platform(), heave_cue([-101, -120, -120, -110]))
  expect findings[0] == Finding {
    leg: 0,
    limit: :min_length,
    first_tick: 0,
    last_tick: 3,
    peak: 880.0,
    peak_tick: 1,
  }
}

test "an effect that ends away from neutral fails on the jump back" {
  cue = heave_cue([0, 10, 20, 30])
  expect spans(cue, :speed) == [(4, 4)] and spans(cue, :acceleration) == [(4, 5)]
}

test "effects that pass alone can fail together" {
  swell = layer_of("time_s,heave_mm\n0,0\n1,60\n2,0")
  expect find(upright_platform(), Cue { name: "one", layers: [swell] }).is_empty()
  expect spans(Cue { name: "two", layers: [swell, swell] }, :max_length) == [(9, 11)]
}

test "effects that fail alone can cancel" {
  cue = Cue { name: "both", layers: [heave_layer([0, 300, 0]), heave_layer([0, -300, 0])] }
  expect find(upright_platform(), cue).is_empty()
}

test "each leg is held to its own limits" {
  var platform = upright_platform()
  platform.legs[4].limits.max_length = 1004.0
  expect find(platform, heave_cue([0, 5, 0])).map(each => (each.leg, each.limit))
    == [(4, :max_length)]
}
