// Compares whole verdicts with a slow model, which is written from SPEC.md, README.md and NOTES.md.
// The model counts time in whole numbers, turns joints with a library's quaternions, keeps every
// reading and reruns every strength, and calls none of the program's code.
import vectors { vec3 }
import extra/space
import ./layer { Percent }
import ./limit { Limit }
import ./scenes { Joint, Rig, Scene, Script }

fn Script.model_axis(self, axis: Int, tick: Int) -> F64 {
  step = 2 * tick - @start
  for row in 1..@rows.size {
    (from, to) = (@step_of(row - 1), @step_of(row))
    if from <= step <= to {
      weighted =
        @rows[row - 1].axis(axis) * F64(to - step) + @rows[row].axis(axis) * F64(step - from)
      return weighted / F64(to - from) * F64(@strength) / 100.0
    }
  }

  0.0
}

fn Scene.model_length(self, platform: Platform, leg: Int, tick: Int) -> F64 {
  counted = @scripts.filter(script => {
    script.start + script.step_of(3) != 2 * tick
      or not @scripts.any(later => script.hands_over_to(later))
  })

  [x, y, z, roll, pitch, yaw] = List.filled_by(6, axis => {
    counted.sum(script => script.model_axis(axis, tick)) * F64(@strength) / 100.0
  }) else panic("there are six axes")

  turn = space.Quat.from_euler(:zyx, yaw.to_radians(), pitch.to_radians(), roll.to_radians())
  top = turn.rotate(platform.legs[leg].cabin) + vec3(x, y, z) + platform.pivot
  (top - platform.legs[leg].base).length()
}

// Every script has ended well before this.
const model_ticks = 30

// Has the value that one limit of a leg is about, and its share of that limit, at each tick. A tick
// fails if the share is over 1.
data Series { leg: Int, limit: Limit, values: List<F64>, shares: List<F64> }

fn Scene.model_series(self, platform: Platform) -> List<Series> {
  period = 1.0 / platform.tick_hz
  var all = List<Series>()
  for leg in 0..6 {
    limits = platform.legs[leg].limits
    lengths = List.filled_by(model_ticks + 2, at => @model_length(platform, leg, at - 2))
    rest = lengths[0].round_to(3)
    for limit in Limit.all {
      values = List.filled_by(model_ticks, tick => {
        (earlier, previous, current) = (lengths[tick], lengths[tick + 1], lengths[tick + 2])
        value = match limit {
          :min_length | :max_length => current
          :speed => (current - previous) / period
          :acceleration => (current - 2.0 * previous + earlier) / (period * period)
        }

        value.abs().round_to(3)
      })

      shares = values.map(value => match limit {
        :min_length => (rest - value) / (rest - limits.min_length)
        :max_length => (value - rest) / (limits.max_length - rest)
        :speed => value / limits.max_speed
        :acceleration => value / limits.max_acceleration
      })

      all.push(Series { leg, limit, values, shares })
    }
  }

  all
}

// The model's arithmetic is in another order, so a value may round to the next 0.001.
fn Series.has_value(self, tick: Int, value: F64) -> Bool { (@values[tick] - value).abs() < 0.0015 }

fn Series.largest(self) -> F64 { @shares.max() else panic("there are ticks") }

fn Scene.model_passes(self, platform: Platform) -> Bool {
  @model_series(platform).all(series => series.largest() <= 1.0)
}

fn model_spans(all: [Series]) -> List<(Int, Limit, Int, Int)> {
  var spans = List<(Int, Limit, Int, Int)>()
  for first in 0..model_ticks {
    for series in all {
      if series.shares[first] <= 1.0 or (first > 0 and series.shares[first - 1] > 1.0) { continue }
      var last = first
      while series.shares[last + 1] > 1.0 { last += 1 }
      spans.push((series.leg, series.limit, first, last))
    }
  }

  spans
}

// Rounds the highest passing percent down to the step, and goes on down for as long as that fails.
fn model_strength(setting: Percent, step: Step, passes: fn(Percent) -> Bool) -> Percent? {
  var highest = try Percent.of(setting - 1)
  while not passes(highest) { highest = try Percent.of(highest - 1) }

  var rounded = try Percent.of(highest / step * step)
  while not passes(rounded) { rounded = try Percent.of(rounded - step) }
  rounded
}

fn Scene.model_suggestions(self, platform: Platform, step: Step) -> List<Suggestion> {
  var suggestions = List<Suggestion>()
  if @model_passes(platform) { return suggestions }

  whole = model_strength(@strength, step, strength => {
    (Scene { ..self, strength }).model_passes(platform)
  })

  if whole is some(strength) { suggestions.push(Suggestion { dial: :whole_cue, strength }) }

  if @scripts.size == 1 and not suggestions.is_empty() { return suggestions }
  for at, script in @scripts {
    var weaker = copy self
    own = model_strength(script.strength, step, strength => {
      weaker.scripts[at].strength = strength
      weaker.model_passes(platform)
    })

    if own is some(strength) { suggestions.push(Suggestion { dial: :layer(at), strength }) }
  }

  suggestions
}

test "the findings and the worst leg match the model's" (rig: Rig, drawn: Scene, joint: Joint) {
  (platform, scene) = (rig.platform(), each(drawn, drawn.joined(joint)))
  verdict = check(platform, scene.cue(rig.rate))
  all = scene.model_series(platform)
  expect verdict.findings.map(each => (Int(each.leg), each.limit, each.first_tick, each.last_tick))
    == model_spans(all)

  for finding in verdict.findings {
    series = all[finding.leg * 4 + Int(finding.limit)]
    shares = series.shares
    expect series.has_value(finding.peak_tick, finding.peak)
    expect finding.first_tick <= finding.peak_tick <= finding.last_tick
    expect shares[finding.first_tick..=finding.last_tick].all(
      share => share <= shares[finding.peak_tick] + 1e-4
    )
  }

  largest = all.map(series => series.largest()).max() else panic("there are legs")
  expect (verdict.worst?.share else 0.0).is_near(largest, 1e-4)
  if verdict.worst is some(worst) {
    series = all[worst.leg * 4 + Int(worst.limit)]
    expect series.shares[worst.tick].is_near(largest, 1e-4)
    expect series.has_value(worst.tick, worst.value)
    expect (worst.share > 1.0) == not verdict.passes()
  }
}

test "the suggestions match the model's" (rig: Rig, drawn: Scene, joint: Joint, coarse: Step) {
  set_time_limit(120s)
  (platform, scene) = (rig.platform(), each(drawn, drawn.joined(joint)))
  step = each(1, coarse)
  expect check(platform, scene.cue(rig.rate), step).suggestions
    == scene.model_suggestions(platform, step)
}
