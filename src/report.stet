// Puts a verdict into words.
import printf
import unicode
import ./cue { Cue, Window }
import ./findings { Finding }
import ./handover
import ./motion { places }
import ./platform { Platform }
import ./strain { Strain }
import ./strength { Suggestion }
import ./survey { Survey }
import ./timings
import ./verdict { Verdict }
import ./warnings { first_unchecked_time, has_window_between_ticks, moves_only_between_ticks }

pub fn describe(platform: Platform, cue: Cue, verdict: Verdict) -> Text {
  name = printf.replace_control_chars(cue.name)
  shown = verdict.shown
  ticks = "{shown.tick_count(platform.tick_hz)} ticks"
  timing = indented(timing_lines(cue, verdict))
  worst = "  {describe_worst(platform, verdict.worst)}\n"
  remarks = indented(jump_notes(platform, shown) + between_tick_warnings(platform, cue, shown))
  if verdict.passes() { return "PASS {name}: {ticks}\n{timing}{remarks}{worst}" }

  var text = "FAIL {name}: {verdict.findings.size.with_noun("finding", "findings")} in {ticks}\n"
  text.add(timing)
  for line in findings_table(platform, verdict.findings).lines() { text.add("  {line}\n") }
  text.add(remarks)
  text.add(worst)
  if verdict.survey is some(survey) { text.add(indented(failing_starts(platform, cue, survey))) }
  for suggestion in verdict.suggestions { text.add("  {describe_suggestion(cue, suggestion)}\n") }
  if verdict.suggestions.is_empty() {
    tried = if verdict.step == 1 { "down to 1%" } else { "in steps of {verdict.step}%" }
    text.add("  No lower strength passes, {tried}.\n")
  }

  text
}

pub fn summary(passed: Int, total: Int) -> Text {
  "{passed} of {total.with_noun("cue", "cues")} passed.\n"
}

fn indented(lines: [Text]) -> Text { lines.map(line => "  {line}\n").join("") }

fn timing_lines(cue: Cue, verdict: Verdict) -> List<Text> {
  survey = verdict.survey else return []
  var lines: List<Text> = ["Timings: {survey.checked} checked, {survey.failed} failed."]
  for window in cue.windows {
    start = verdict.shown.layers[window.layer].start.to_fixed(3)
    lines.push("Worst timing: {layer_name(cue, window.layer)} starts at {start} s.")
  }

  lines
}

fn failing_starts(platform: Platform, cue: Cue, survey: Survey) -> List<Text> {
  var lines = List<Text>()
  for at, window in cue.windows {
    for span in survey.failing_starts[at] {
      first = start_time(platform, cue, window, span.first)
      last = start_time(platform, cue, window, span.last)
      lines.push("Can fail if {layer_name(cue, window.layer)} starts at {first}-{last} s.")
    }
  }

  lines
}

fn start_time(platform: Platform, cue: Cue, window: Window, delay: Int) -> Text {
  timings.delayed_start(cue.layers[window.layer].start, delay, platform.tick_hz).to_fixed(3)
}

fn findings_table(platform: Platform, findings: [Finding]) -> Text {
  var rows: List<List<Text>> = [["ticks", "seconds", "leg", "fault", "peak", "limit", "peak at"]]
  for finding in findings {
    limit = finding.limit
    rows.push([
      "{finding.first_tick}-{finding.last_tick}",
      "{seconds(platform, finding.first_tick)}-{seconds(platform, finding.last_tick)}",
      "{finding.leg + 1}",
      limit.fault,
      finding.peak.to_fixed(places),
      "{limit.bound(platform.legs[finding.leg].limits)} {limit.unit}",
      "{seconds(platform, finding.peak_tick)} s",
    ])
  }

  unicode.format_table(rows, [:left, :left, :right, :left, :right, :left, :right])
}

// A jump isn't among an effect's rows, so without these its findings would be hard to explain. In a
// cue that passes, they're the only sign of a file that was cut short.
fn jump_notes(platform: Platform, cue: Cue) -> List<Text> {
  var notes = List<Text>()
  for at, jumps in handover.jumps(cue, platform.tick_hz) {
    layer = cue.layers[at]
    for (verb, keyframe, is_jump) in [
      ("begins", layer.effect.first(), jumps.at_first),
      ("ends", layer.effect.last(), jumps.at_last),
    ] {
      if not is_jump { continue }
      time = (layer.start + keyframe.time).to_fixed(3)
      notes.push("Note: {layer_name(cue, at)} {verb} away from neutral, so it jumps at {time} s.")
    }
  }

  notes
}

// An effect's rows are looked at in the timing that's shown, and its window as the sheet gives it.
fn between_tick_warnings(platform: Platform, cue: Cue, shown: Cue) -> List<Text> {
  var warnings = List<Text>()
  for at, layer in shown.layers {
    var problems = List<Text>()
    if moves_only_between_ticks(layer, platform.tick_hz) {
      problems.push("moves only between ticks, so it wasn't checked. Is tick_hz right?")
    } else if first_unchecked_time(layer, platform.tick_hz) is some(time) {
      problems.push("goes further between ticks than was checked, first at {time.to_fixed(3)} s.")
    }

    if has_window_between_ticks(cue, at, platform.tick_hz) {
      problems.push("has a window that begins between ticks, so no start on a tick was checked.")
    }

    for problem in problems { warnings.push("Warning: {layer_name(cue, at)} {problem}") }
  }

  warnings
}

// A cue may play one file twice, so an effect is named by its position too.
fn layer_name(cue: Cue, at: Size) -> Text {
  "effect {at + 1} ({printf.replace_control_chars(cue.layers[at].name)})"
}

fn describe_worst(platform: Platform, worst: Strain?) -> Text {
  strain = worst else return "No leg moves."
  used = "{percent(strain.share)} of its {strain.limit.allowance}"
  value = "{strain.value.to_fixed(places)} {strain.limit.unit}"
  "Worst leg: {strain.leg + 1}, at {used} ({value} at {seconds(platform, strain.tick)} s)."
}

fn describe_suggestion(cue: Cue, suggestion: Suggestion) -> Text {
  subject = match suggestion.dial {
    :whole_cue => "the whole cue"
    :layer(at) => "only {layer_name(cue, at)}"
  }

  "Passes if {subject} is turned down to {suggestion.strength}%."
}

// A leg that's just past a limit mustn't read as 100.0%.
fn percent(share: F64) -> Text {
  shown = if share > 1.0 { max(share * 100.0, 100.1) } else { share * 100.0 }
  "{shown.to_fixed(1)}%"
}

expect percent(1.0) == "100.0%" and percent(1.000001) == "100.1%" and percent(0.6666) == "66.7%"

fn seconds(platform: Platform, tick: Int) -> Text { (F64(tick) / platform.tick_hz).to_fixed(3) }
