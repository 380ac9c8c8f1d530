// Compares whole verdicts with a slow model, which is written from the spec and NOTES.md. The model
// counts time in whole numbers, turns joints with a library's quaternions, keeps every reading and
// reruns every strength, and calls none of the program's code.
import vectors { vec3 }
import extra/space
import ./cue { Layer, Percent }
import ./fixtures { layer_of, upright_platform }
import ./limit { Limit }

// Times are in steps of 0.05 s, which is half a tick, so that some rows fall between ticks.
type Steps = Int where 0 <= it <= 9
type Amount = Int where -60 <= it <= 60

// The axes are surge, sway and heave in millimeters, and then roll, pitch and yaw in tenths of a
// degree.
data Row { pause: Steps, axes: [Amount; 6] }
data Script { start: Steps, strength: Percent, rows: [Row; 4] }
data Scene { strength: Percent, scripts: List<Script> } where 1 <= scripts.size <= 3

fn Script.step_of(self, row: Int) -> Int { row + @rows[..=row].sum(each => each.pause) }

fn Row.axis(self, axis: Int) -> F64 {
  F64(@axes[axis]) / if axis < 3 { 1.0 } else { 10.0 }
}

// No two legs are alike, and all of them lean.
fn crooked_platform() -> Platform {
  var platform = upright_platform()
  for leg in 0..6 {
    platform.legs[leg].base += vec3(F64(leg) * 47.0 - 130.0, 90.0 - F64(leg) * 31.0, F64(leg))
    platform.legs[leg].cabin.z = F64(leg) * 3.0 - 7.0
    platform.legs[leg].limits.min_length = 960.0 - F64(leg)
    platform.legs[leg].limits.max_length = 1050.0 + F64(leg)
  }

  platform
}

fn Scene.cue(self) -> Cue {
  layers = @scripts.map(script => {
    var csv = "time_s,surge_mm,sway_mm,heave_mm,roll_deg,pitch_deg,yaw_deg"
    for at, row in script.rows {
      csv.add("\n{F64(script.step_of(at)) / 20.0}")
      for axis in 0..6 { csv.add(",{row.axis(axis)}") }
    }

    Layer { ..layer_of(csv), start: F64(script.start) / 20.0, strength: script.strength }
  })

  Cue { name: "generated", layers, strength: @strength }
}

fn Script.model_axis(self, axis: Int, tick: Int) -> F64 {
  step = 2 * tick - @start
  for row in 1..@rows.size {
    (from, to) = (@step_of(row - 1), @step_of(row))
    if from <= step <= to {
      weighted =
        @rows[row - 1].axis(axis) * F64(to - step) + @rows[row].axis(axis) * F64(step - from)
      return weighted / F64(to - from) * F64(@strength) / 100.0
    }
  }

  0.0
}

fn Scene.model_length(self, platform: Platform, leg: Int, tick: Int) -> F64 {
  [x, y, z, roll, pitch, yaw] = List.filled_by(6, axis => {
    @scripts.sum(script => script.model_axis(axis, tick)) * F64(@strength) / 100.0
  }) else panic("there are six axes")

  turn = space.Quat.from_euler(:zyx, yaw.to_radians(), pitch.to_radians(), roll.to_radians())
  top = turn.rotate(platform.legs[leg].cabin) + vec3(x, y, z) + platform.pivot
  (top - platform.legs[leg].base).length()
}

// Every script has ended well before this.
const model_ticks = 30

// Has a leg's share of one limit at each tick. A tick fails if that's over 1.
data Series { leg: Int, limit: Limit, shares: List<F64> }

fn Scene.model_series(self, platform: Platform) -> List<Series> {
  var all = List<Series>()
  for leg in 0..6 {
    limits = platform.legs[leg].limits
    lengths = List.filled_by(model_ticks + 2, at => @model_length(platform, leg, at - 2))
    rest = lengths[0].round_to(3)
    for limit in Limit.all {
      shares = List.filled_by(model_ticks, tick => {
        (earlier, previous, current) = (lengths[tick], lengths[tick + 1], lengths[tick + 2])
        match limit {
          :min_length => (rest - current.round_to(3)) / (rest - limits.min_length)
          :max_length => (current.round_to(3) - rest) / (limits.max_length - rest)
          :speed => ((current - previous) / 0.1).abs().round_to(3) / limits.max_speed
          :acceleration => ((current - 2.0 * previous + earlier) / 0.01).abs().round_to(3)
            / limits.max_acceleration
        }
      })

      all.push(Series { leg, limit, shares })
    }
  }

  all
}

fn Series.largest(self) -> F64 { @shares.max() else panic("there are ticks") }

fn Scene.model_passes(self, platform: Platform) -> Bool {
  @model_series(platform).all(series => series.largest() <= 1.0)
}

fn model_spans(all: [Series]) -> List<(Int, Limit, Int, Int)> {
  var spans = List<(Int, Limit, Int, Int)>()
  for first in 0..model_ticks {
    for series in all {
      if series.shares[first] <= 1.0 or (first > 0 and series.shares[first - 1] > 1.0) { continue }
      var last = first
      while series.shares[last + 1] > 1.0 { last += 1 }
      spans.push((series.leg, series.limit, first, last))
    }
  }

  spans
}

fn Scene.model_suggestions(self, platform: Platform) -> List<Suggestion> {
  var suggestions = List<Suggestion>()
  if @model_passes(platform) { return suggestions }

  for strength in reverse 1..@strength {
    if (Scene { ..self, strength }).model_passes(platform) {
      suggestions.push(Suggestion { dial: :whole_cue, strength })
      break
    }
  }

  if @scripts.size == 1 and not suggestions.is_empty() { return suggestions }
  for at, script in @scripts {
    var weaker = copy self
    for strength in reverse 1..script.strength {
      weaker.scripts[at].strength = strength
      if weaker.model_passes(platform) {
        suggestions.push(Suggestion { dial: :layer(at), strength })
        break
      }
    }
  }

  suggestions
}

test "the findings and the worst leg match the model's" (scene: Scene) {
  platform = crooked_platform()
  verdict = check(platform, scene.cue())
  all = scene.model_series(platform)
  expect verdict.findings.map(each => (Int(each.leg), each.limit, each.first_tick, each.last_tick))
    == model_spans(all)

  for finding in verdict.findings {
    shares = all[finding.leg * 4 + Int(finding.limit)].shares
    expect finding.first_tick <= finding.peak_tick <= finding.last_tick
    expect shares[finding.first_tick..=finding.last_tick].all(
      share => share <= shares[finding.peak_tick] + 1e-4
    )
  }

  largest = all.map(series => series.largest()).max() else panic("there are legs")
  expect (verdict.worst?.share else 0.0).is_near(largest, 1e-4)
  if verdict.worst is some(worst) {
    expect all[worst.leg * 4 + Int(worst.limit)].shares[worst.tick].is_near(largest, 1e-4)
    expect (worst.share > 1.0) == not verdict.passes()
  }
}

test "the suggestions match the model's" (scene: Scene) {
  set_time_limit(120s)
  platform = crooked_platform()
  expect check(platform, scene.cue()).suggestions == scene.model_suggestions(platform)
}
