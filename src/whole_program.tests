// Writes generated platforms and cues to files, runs the real main on them, and reads back what it
// prints. The verdicts themselves are compared with a model in verdict.tests. These tests show that
// nothing is lost or mixed up on the way in from the files, or on the way out to the reader.
import sim
import server/scenarios { CommandResult, run_command, write_file }
import ./cue { Cue }
import ./findings { Finding }
import ./fixtures { cue_json }
import ./limit { Limit }
import ./machine { with_platform, write_sheet }
import ./motion
import ./platform { Limits, Platform }
import ./pose { Point }
import ./report
import ./scenes { Plan, Rate, Rig, Scene }
import ./strength { Step }
import ./tick_table
import ./verdict { Verdict }
import ./warnings { first_unchecked_time, moves_only_between_ticks }

type Scenes = List<Scene> where 1 <= it.size <= 6

fn point_json(point: Point) -> Text { "[{point.x}, {point.y}, {point.z}]" }

fn limits_json(limits: Limits) -> Text {
  """
    \{"min_length_mm": {limits.min_length}, "max_length_mm": {limits.max_length},
     "max_speed_mm_s": {limits.max_speed}, "max_acceleration_mm_s2": {limits.max_acceleration}}
    """
}

// The last leg's limits are the shared ones, and the other legs have their own.
fn platform_json(platform: Platform) -> Text {
  legs = List.filled_by(6, at => {
    leg = platform.legs[at]
    own = if at == 5 { "" } else { ", \"limits\": {limits_json(leg.limits)}" }
    "\{\"base_mm\": {point_json(leg.base)}, \"cabin_mm\": {point_json(leg.cabin)}{own}}"
  })

  """
    \{"tick_hz": {platform.tick_hz}, "pivot_mm": {point_json(platform.pivot)},
     "limits": {limits_json(platform.legs[5].limits)}, "legs": [{legs.join(", ")}]}
    """
}

// Each name is the start of all those before it, so only an exact match picks the right cue.
fn cue_name(at: Int) -> Text { "C" + "c".repeat(6 - at) }

fn effect_file(cue: Int, effect: Int) -> Text { "{cue}-{effect}.csv" }

// A cue's effects are given the extra fields in turn.
fn write_cues(scenes: [Scene], rate: Rate, extras: [Text] = []) {
  var cues = List<Text>()
  for at, scene in scenes {
    var effects = List<Text>()
    for number, script in scene.scripts {
      write_file(effect_file(at, number), script.csv(rate))
      effects.push("""
        \{"file": "{effect_file(at, number)}", "start_s": {rate.seconds(script.start)},
         "strength_percent": {script.strength}{extras.get(number) else ""}}
        """)
    }

    cues.push(cue_json(cue_name(at), scene.strength, effects))
  }

  write_sheet("cues.json", cues.join(", "))
}

// Returns the words for a limit's fault, its allowance and its unit, and then its value.
fn words_for(limit: Limit, limits: Limits) -> (Text, Text, Text, F64) {
  match limit {
    :min_length => ("too short", "inward travel", "mm", limits.min_length)
    :max_length => ("too long", "outward travel", "mm", limits.max_length)
    :speed => ("too fast", "speed limit", "mm/s", limits.max_speed)
    :acceleration =>
      ("accelerates too hard", "acceleration limit", "mm/s^2", limits.max_acceleration)
  }
}

fn time_of(platform: Platform, tick: Int) -> Text { (F64(tick) / platform.tick_hz).to_fixed(3) }

fn expected_row(platform: Platform, finding: Finding) -> Text {
  (fault, _, unit, bound) = words_for(finding.limit, platform.legs[finding.leg].limits)
  [
    "{finding.first_tick}-{finding.last_tick}",
    "{time_of(platform, finding.first_tick)}-{time_of(platform, finding.last_tick)}",
    "{finding.leg + 1} {fault} {finding.peak.to_fixed(3)} {bound} {unit}",
    "{time_of(platform, finding.peak_tick)} s",
  ].join(" ")
}

fn expected_worst(platform: Platform, verdict: Verdict) -> Text {
  worst = verdict.worst else return "No leg moves."
  (_, allowance, unit, _) = words_for(worst.limit, platform.legs[worst.leg].limits)
  percent = if 1.0 < worst.share < 1.001 { "100.1" } else { (worst.share * 100.0).to_fixed(1) }
  reading = "{worst.value.to_fixed(3)} {unit} at {time_of(platform, worst.tick)} s"
  "Worst leg: {worst.leg + 1}, at {percent}% of its {allowance} ({reading})."
}

fn expected_notes(at: Int, scene: Scene, cue: Cue) -> List<Text> {
  var notes = List<Text>()
  for number, script in scene.scripts {
    layer = cue.layers[number]
    peers = scene.scripts.filter(other => other.strength == script.strength)
    takes_over = peers.any(other => other.hands_over_to(script))
    hands_over = peers.any(other => script.hands_over_to(other))
    for (verb, row, time, is_joined) in [
      ("begins", script.rows[0], layer.effect.first().time, takes_over),
      ("ends", script.rows[3], layer.effect.last().time, hands_over),
    ] {
      if row.axes == [0; 6] or is_joined { continue }
      effect = "effect {number + 1} ({effect_file(at, number)})"
      when = (layer.start + time).to_fixed(3)
      notes.push("Note: {effect} {verb} away from neutral, so it jumps at {when} s.")
    }
  }

  notes
}

fn expected_warnings(at: Int, cue: Cue, rate: Rate) -> List<Text> {
  var warnings = List<Text>()
  for number, layer in cue.layers {
    effect = "effect {number + 1} ({effect_file(at, number)})"
    if moves_only_between_ticks(layer, rate.tick_hz) {
      warnings.push(
        "Warning: {effect} moves only between ticks, so it wasn't checked. Is tick_hz right?"
      )
    } else if first_unchecked_time(layer, rate.tick_hz) is some(time) {
      problem = "goes further between ticks than was checked"
      warnings.push("Warning: {effect} {problem}, first at {time.to_fixed(3)} s.")
    }
  }

  warnings
}

fn expected_report(rig: Rig, at: Int, scene: Scene, step: Step) -> List<Text> {
  (platform, cue) = (rig.platform(), scene.cue(rig.rate))
  outcome = verdict.check(platform, cue, step)
  ticks = "{cue.tick_count(platform.tick_hz)} ticks"
  remarks = expected_notes(at, scene, cue) + expected_warnings(at, cue, rig.rate)
  if outcome.findings.is_empty() {
    return ["PASS {cue_name(at)}: {ticks}"] + remarks + [expected_worst(platform, outcome), ""]
  }

  count = outcome.findings.size.with_noun("finding", "findings")
  var lines: List<Text> = [
    "FAIL {cue_name(at)}: {count} in {ticks}",
    "ticks seconds leg fault peak limit peak at",
  ]

  lines += outcome.findings.map(finding => expected_row(platform, finding))
  lines += remarks
  lines.push(expected_worst(platform, outcome))
  for suggestion in outcome.suggestions {
    subject = match suggestion.dial {
      :whole_cue => "the whole cue"
      :layer(number) => "only effect {number + 1} ({effect_file(at, number)})"
    }

    lines.push("Passes if {subject} is turned down to {suggestion.strength}%.")
  }

  if outcome.suggestions.is_empty() {
    lines.push(match step {
      1 => "No lower strength passes, down to 1%."
      else => "No lower strength passes, in steps of {step}%."
    })
  }

  lines + [""]
}

test "the report and the exit code give each cue's verdict" (rig: Rig, scenes: Scenes, coarse: Step)
    with scenarios {
  set_time_limit(120s)
  (step, option) = each((1, ""), (coarse, "--step {coarse}"))
  var expected = List<Text>()
  for at, scene in scenes { expected += expected_report(rig, at, scene, step) }
  passed = expected.count(line => line.starts_with("PASS"))
  expected.push("{passed} of {scenes.size.with_noun("cue", "cues")} passed.")

  with_platform(platform_json(rig.platform()), () => {
    write_cues(scenes, rig.rate)
    result = run_command("platform.json cues.json {option}")

    // The columns' padding is tested in report.tests.
    expect result.stdout.lines().map(line => line.words().list().join(" ")) == expected
    expect result.exit_code == if passed == scenes.size { 0 } else { 1 }
    expect result.stderr == ""
  })
}

test "the table has each leg's readings under that leg's headings" (rig: Rig, scenes: Scenes)
    with scenarios {
  set_time_limit(120s)
  chosen = Sim.below(scenes.size)
  (platform, cue) = (rig.platform(), scenes[chosen].cue(rig.rate))

  var expected = "tick,time_s"
  for leg in 1..=6 {
    for column in ["length_mm", "speed_mm_s", "acceleration_mm_s2"] {
      expected.add(",leg{leg}_{column}")
    }
  }

  for tick in 0..cue.tick_count(platform.tick_hz) {
    expected.add("\n{tick},{(F64(tick) / platform.tick_hz).to_fixed(6)}")
    for leg in 0..6 {
      reading = motion.readings_at(platform, cue, tick)[leg]
      for value in [reading.length, reading.speed, reading.acceleration] {
        expected.add(if value == 0.0 { ",0.000" } else { ",{value.to_fixed(3)}" })
      }
    }
  }

  with_platform(platform_json(platform), () => {
    write_cues(scenes, rig.rate)
    expect run_command("platform.json cues.json --table {cue_name(chosen)}")
      == CommandResult { stdout: "{expected}\n" }
  })
}

// Returns the fields that let a script move, if it may. A window ends up to half a tick after its
// last start.
fn window_fields(plan: Plan, script: Int, rate: Rate) -> Text {
  (owner, slack) = plan.windows()[plan.window_of(script) else return ""]
  if owner != script { return ", \"moves_with\": {owner + 1}" }
  latest = rate.seconds(plan.scene.scripts[script].start + 2 * slack + Sim.below(2))
  ", \"latest_start_s\": {latest}"
}

test "the report and the table go by the windows in the sheet" (rig: Rig, plan: Plan)
    with scenarios {
  set_time_limit(120s)
  platform = rig.platform()
  var cue = Cue { ..plan.cue(rig.rate), name: cue_name(0) }
  for at, edit layer in cue.layers { layer.name = effect_file(0, at) }
  outcome = verdict.check(platform, cue)

  var table = List<u8>()
  tick_table.write(platform, outcome.shown, bytes => table.extend(bytes))

  with_platform(platform_json(platform), () => {
    write_cues(
      [plan.scene],
      rig.rate,
      List.filled_by(cue.layers.size, at => window_fields(plan, at, rig.rate)),
    )
    result = run_command("platform.json cues.json")
    expect result.stdout.starts_with("{report.describe(platform, cue, outcome)}\n")
    expect result.exit_code == if outcome.passes() { 0 } else { 1 }
    expect run_command("platform.json cues.json --table {cue.name}").stdout.bytes == table
  })
}

fn without_suggestions(result: CommandResult) -> CommandResult {
  kept = result.stdout.lines().filter(line => {
    not line.starts_with("  Passes if ") and not line.starts_with("  No lower strength passes")
  })

  CommandResult { ..result, stdout: kept.join("\n") }
}

test "a step changes only the suggestions, and makes each a multiple of it" (
  rig: Rig,
  plan: Plan,
  step: Step,
) with scenarios {
  set_time_limit(120s)
  with_platform(platform_json(rig.platform()), () => {
    write_cues(
      [plan.scene],
      rig.rate,
      List.filled_by(plan.scene.scripts.size, at => window_fields(plan, at, rig.rate)),
    )

    plain = run_command("platform.json cues.json")
    stepped = run_command("platform.json cues.json --step {step}")
    expect run_command("platform.json cues.json --step 1") == plain
    expect without_suggestions(stepped) == without_suggestions(plain)
    for line in stepped.stdout.lines() {
      (_, some(ending)) = line.cut_text("turned down to ") else continue
      expect ending.trim_suffix("%.").to_int() is some(percent)
        and percent > 0
        and percent % step == 0
    }

    table = "platform.json cues.json --table {cue_name(0)}"
    expect run_command("{table} --step {step}") == run_command(table)
  })
}
