import ./findings
import ./fixtures { heave_layer, layer_of, upright_platform, with_windows }
import ./layer { Layer }
import ./scenes { Joint, Plan, Rig }

// Goes through all of the cue for each timing.
fn plain_grades(platform: Platform, cue: Cue) -> List<Grade> {
  List.filled_by(timings.count(cue.windows), timing => {
    timed_cue = timings.timed(cue, timing, platform.tick_hz)
    Grade {
      fails: not findings.find(platform, timed_cue).is_empty(),
      share: strain.find_worst(platform, timed_cue)?.share else 0.0,
    }
  })
}

fn failures(layers: [(Layer, Int)]) -> List<Bool> {
  cue = with_windows(layers)
  grades = each_timing(upright_platform(), cue)
  expect grades == plain_grades(upright_platform(), cue)
  grades.map(each => each.fails)
}

test "a fault of the backdrop counts in every timing but one that cancels it" {
  expect failures([(heave_layer([0, 0, 0, 50, 0]), 0), (heave_layer([0, -50, 0]), 5)])
    == [true, true, false, true, true]
}

test "an effect still counts two ticks after its last" {
  // At tick 3, the stop of the step adds 7 mm to the backdrop's start of 10 mm.
  expect failures([(heave_layer([0, 0, 0, 10, 10, 5]), 0), (heave_layer([0, 7]), 1)]) == [true]
}

test "the backdrop gives way to an effect that moves, in just the timing where they meet" {
  // They meet at a delay of 3, which would fail if both were counted.
  expect failures([(heave_layer([0, 7, 14, 14]), 0), (heave_layer([14, 14, 7, 0]), 6)])
    == [false, true, true, false, false, true]
}

test "a fault of the backdrop between two windows counts" {
  bump = heave_layer([0, 5, 0])
  jolt = Layer { ..heave_layer([0, 50, 0]), start: 30.0 }
  expect failures([(bump, 2), (jolt, 0), (Layer { ..bump, start: 60.0 }, 2)]).all(fault => fault)
}

test "each timing has the grade that checking all of it gives" (
  rig: Rig,
  drawn: Plan,
  joint: Joint,
) {
  cue = Plan { ..drawn, scene: each(drawn.scene, drawn.scene.joined(joint)) }.cue(rig.rate)
  expect each_timing(rig.platform(), cue) == plain_grades(rig.platform(), cue)
}

// The generated plans are short, so these effects are spread over a few of the index's blocks. They
// often meet at the same height, and so hand over.
type HalfTicks = Int where 0 <= it <= 280
type Height = Int where 0 <= it <= 2
data Ramp { start: HalfTicks, is_long: Bool, heights: [Height; 2], moves: Bool }
type Ramps = List<Ramp> where 1 <= it.size <= 30

test "each timing has that grade among many effects, in any order" (ramps: Ramps) {
  set_time_limit(120s)
  layers = ramps.map(ramp => {
    rows = "0,{ramp.heights[0] * 4}\n{if ramp.is_long { 7.0 } else { 0.2 }},{ramp.heights[1] * 4}"
    Layer { ..layer_of("time_s,heave_mm\n{rows}"), start: F64(ramp.start) / 20.0 }
  })

  var cue = with_windows([(heave_layer([4, 8, 4]), 70)] + layers.map(layer => (layer, 0)))
  for at, ramp in ramps {
    if ramp.moves and at % 4 == 0 { cue.layers[at + 1].window = 0 }
  }

  expect each_timing(upright_platform(), cue) == plain_grades(upright_platform(), cue)
}
