// Platforms and cues that the tests share.
import vectors { vec3 }
import ./cue { Cue, Window }
import ./effect
import ./handover
import ./layer { Layer, Percent }
import ./platform { Leg, Limits, Platform, per_leg }

// Six upright legs, each 1,000 mm long at neutral, so that heave is exactly a leg's change in
// length. A tick is 0.1 s, so a leg may move 20 mm in a tick, and change that by 15 mm in the next.
pub fn upright_platform() -> Platform {
  limits = Limits {
    min_length: 900.0,
    max_length: 1100.0,
    max_speed: 200.0,
    max_acceleration: 1500.0,
  }

  joints = [
    (400.0, 300.0),
    (0.0, 500.0),
    (-400.0, 300.0),
    (-400.0, -300.0),
    (0.0, -500.0),
    (400.0, -300.0),
  ]

  Platform {
    tick_hz: 10.0,
    pivot: vec3(0.0, 0.0, 1000.0),
    legs: per_leg(leg => {
      (x, y) = joints[leg]
      Leg { base: vec3(x, y, 0.0), cabin: vec3(x, y, 0.0), limits }
    }),
  }
}

pub fn layer_of(csv: Str) -> Layer {
  parsed = effect.parse(csv) catch e { panic("a test's effect is wrong: {e.message}") }
  Layer { name: "effect", effect: Frozen.of(parsed) }
}

// Has one height for each of the upright platform's ticks, in millimeters.
pub fn heave_layer(heights: [Int]) -> Layer {
  var csv = "time_s,heave_mm\n"
  for tick, height in heights { csv.add("{F64(tick) / 10.0},{height}\n") }
  layer_of(csv)
}

// Returns the cue that a sheet of these effects gives on the upright platform.
pub fn cue_of(layers: List<Layer>) -> Cue {
  Cue { name: "cue", layers: handover.mark(layers, 10.0) }
}

// Takes each layer with the number of starts in its window, or with 0 if it has none.
pub fn with_windows(layers: [(Layer, Int)]) -> Cue {
  var cue = cue_of(layers.map(each => each.0))
  for at, each in layers {
    if each.1 == 0 { continue }
    cue.layers[at].window = cue.windows.size
    cue.windows.push(Window { layer: at, start_count: each.1 })
  }

  cue
}

pub fn heave_cue(heights: [Int]) -> Cue { Cue { name: "cue", layers: [heave_layer(heights)] } }

// Takes the cues' JSON, with commas between them.
pub fn sheet_json(cues: Str) -> Text { "\{\"cues\": [{cues}]}" }

// Takes the JSON of each effect.
pub fn cue_json(name: Str, strength: Percent, effects: [Text]) -> Text {
  """
    \{"name": "{name}", "strength_percent": {strength}, "effects": [{effects.join(", ")}]}
    """
}

pub const upright_platform_json = `
  {
    "tick_hz": 10,
    "pivot_mm": [0, 0, 1000],
    "limits": {
      "min_length_mm": 900,
      "max_length_mm": 1100,
      "max_speed_mm_s": 200,
      "max_acceleration_mm_s2": 1500
    },
    "legs": [
      {"base_mm": [400, 300, 0], "cabin_mm": [400, 300, 0]},
      {"base_mm": [0, 500, 0], "cabin_mm": [0, 500, 0]},
      {"base_mm": [-400, 300, 0], "cabin_mm": [-400, 300, 0]},
      {"base_mm": [-400, -300, 0], "cabin_mm": [-400, -300, 0]},
      {"base_mm": [0, -500, 0], "cabin_mm": [0, -500, 0]},
      {"base_mm": [400, -300, 0], "cabin_mm": [400, -300, 0]}
    ]
  }
  `
