import ./fixtures { heave_cue, heave_layer, layer_of, upright_platform, with_windows }
import ./layer { Layer }

fn swell(height: Int) -> Layer { layer_of("time_s,heave_mm\n0,0\n4,{height}\n8,0") }

fn suggestions(cue: Cue, step: Step = 1) -> List<(Dial, Int)> {
  suggest(upright_platform(), cue, 0, step: step).map(each => (each.dial, Int(each.strength)))
}

test "the suggestion is the highest whole percent that passes" {
  expect suggestions(Cue { name: "exact", layers: [swell(125)] }) == [(:whole_cue, 80)]
  expect suggestions(Cue { name: "between", layers: [swell(126)] }) == [(:whole_cue, 79)]
  expect suggestions(Cue { name: "barely", layers: [swell(101)] }) == [(:whole_cue, 99)]
  expect suggestions(heave_cue([0, 750, 0])) == [(:whole_cue, 1)]
}

test "nothing is suggested if even 1% fails" {
  expect suggestions(heave_cue([0, 751, 0])).is_empty()
}

test "a lone effect is turned down if the cue's own strength can't go low enough" {
  // This passes at 0.75% of its full strength, which is 37.5% of the cue's 2%.
  jolt = heave_cue([0, 1000, 0])
  expect suggestions(Cue { ..jolt, strength: 2 }) == [(:layer(0), 37)]
  expect suggestions(Cue { ..jolt, strength: 1 }) == [(:layer(0), 75)]
}

test "a suggestion replaces the sheet's strength, and doesn't multiply it" {
  expect suggestions(Cue { name: "turned", layers: [swell(200)], strength: 70 })
    == [(:whole_cue, 50)]
}

test "an effect is suggested only if turning it down alone is enough" {
  cue = Cue { name: "three", layers: [swell(20), Layer { ..swell(200), strength: 50 }, swell(5)] }
  expect suggestions(cue) == [(:whole_cue, 80), (:layer(1), 37)]
}

test "a narrow band of passing strengths is found" {
  // The second effect has to cancel 500 to 700 mm of the first, so it fails at 50% and at 71%.
  cue = Cue { name: "opposed", layers: [swell(-601), swell(1000)] }
  expect suggestions(cue) == [(:whole_cue, 25), (:layer(1), 70)]
}

test "mending the worst tick isn't enough" {
  late = Layer { ..swell(110), start: 10.0 }
  cue = Cue { name: "two peaks", layers: [swell(200), late] }
  expect suggest(upright_platform(), cue, 40) == [Suggestion { dial: :whole_cue, strength: 50 }]
}

test "an effect that ended two ticks before the worst tick can still mend it" {
  // Only tick 3 fails, where the first effect's stop adds 7 mm to the second's start of 10 mm.
  cue = Cue { name: "stop", layers: [heave_layer([0, 7]), heave_layer([0, 0, 0, 10, 10, 5])] }
  expect suggest(upright_platform(), cue, 3).has(Suggestion { dial: :layer(0), strength: 71 })
}

test "a fault before the worst tick is mended too" {
  late = Layer { ..swell(200), start: 10.0 }
  cue = Cue { name: "two peaks", layers: [swell(110), late] }
  expect suggest(upright_platform(), cue, 140) == [Suggestion { dial: :whole_cue, strength: 50 }]
}

test "a suggestion mends every timing, and not just the worst one" {
  // The last effect is worst over the first swell, and turning that one down leaves it failing over
  // the second.
  second = Layer { ..swell(55), start: 8.0 }
  cue = with_windows([(swell(60), 0), (second, 0), (swell(50), 81)])
  expect suggestions(cue) == [(:whole_cue, 90), (:layer(2), 80)]
}

test "a suggestion is rounded down to the step, and left out if that's 0%" {
  cue = Cue { name: "three", layers: [swell(20), Layer { ..swell(200), strength: 50 }, swell(5)] }
  expect suggestions(cue, step: 5) == [(:whole_cue, 80), (:layer(1), 35)]
  expect suggestions(cue, step: 37) == [(:whole_cue, 74), (:layer(1), 37)]
  expect suggestions(cue, step: 38) == [(:whole_cue, 76)]
}

test "the steps count from 0, and not from the sheet's strength" {
  cue = Cue { name: "turned", layers: [swell(140)], strength: 74 }
  expect suggestions(cue, step: 10) == [(:whole_cue, 70)]
}

test "a lone effect is turned down if the whole cue has no step that's low enough" {
  // The whole cue passes at 3%, and the effect at 37%.
  jolt = Cue { ..heave_cue([0, 200, 0]), strength: 10 }
  expect suggestions(jolt, step: 3) == [(:whole_cue, 3)]
  expect suggestions(jolt, step: 5) == [(:layer(0), 35)]
  expect suggestions(jolt, step: 38).is_empty()
}

test "a strength that fails once it's rounded down isn't suggested" {
  // The second effect passes only from 51% to 70%.
  cue = Cue { name: "opposed", layers: [swell(-601), swell(1000)] }
  expect suggestions(cue, step: 20) == [(:whole_cue, 20), (:layer(1), 60)]
  expect suggestions(cue, step: 25) == [(:whole_cue, 25)]
  expect suggestions(cue, step: 50).is_empty()
}

test "a strength has to pass in every timing once it's rounded down" {
  // The second effect passes up to 62%, but not below 51% if the dip can meet the swells' peak.
  dip = layer_of("time_s,heave_mm\n0,0\n2,-85\n4,0")
  (starts, expected) = each((1, true), (21, false))
  cue = with_windows([(swell(-520), 0), (swell(1000), 0), (dip, starts)])
  expect suggestions(cue).has((:layer(1), 62))
  expect suggestions(cue, step: 25).has((:layer(1), 50)) == expected
}

test "a lower step is suggested if it passes and the rounded strength doesn't" {
  var platform = upright_platform()
  for edit leg in platform.legs {
    leg.limits.max_speed = 1e6
    leg.limits.max_acceleration = 1e6
  }

  // With the cabin this low, the legs have to lean by 296 to 698 mm, either way. So the second
  // effect passes from 6% to 25%, and from 55% to 74%.
  low = layer_of("time_s,surge_mm,heave_mm\n0,0,0\n0.1,-800,-150\n0.2,0,0")
  push = layer_of("time_s,surge_mm\n0,0\n0.1,2000\n0.2,0")
  cue = Cue { name: "lean", layers: [low, push] }
  expect suggest(platform, cue, 1).has(Suggestion { dial: :layer(1), strength: 74 })
  expect suggest(platform, cue, 1, step: 25).has(Suggestion { dial: :layer(1), strength: 25 })
}
