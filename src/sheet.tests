import ./fixtures { sheet_json }

fn mistake_in(cues: Str) -> Text {
  _ = parse(sheet_json(cues)) catch e { return e.message }
  "no mistake"
}

fn mistake_in_effect(fields: Str) -> Text {
  mistake_in("\{\"name\": \"A\", \"effects\": [\{{fields}}]}")
}

test "a sheet that would pass by checking nothing is refused" {
  expect mistake_in("") == `"cues": must list a cue`
  expect mistake_in(`{"name": "A", "effects": []}`) == `"cues[0].effects": must list an effect`
}

test "each cue has a name of its own" {
  cue = `{"name": "A", "effects": [{"file": "a.csv"}]}`
  expect mistake_in("{cue}, {cue}") == `two cues are named "A"`
  expect mistake_in("{cue}, {cue.replace("A", "B")}, {cue}") == `two cues are named "A"`
  expect mistake_in(cue.replace("A", " ")) == `"cues[0].name": can't be blank`
}

test "an effect's fields are checked" {
  expect mistake_in_effect(`"file": ""`) == `"cues[0].effects[0].file": can't be blank`
  expect mistake_in_effect(`"file": "a.csv", "start_s": -1`)
    == `"cues[0].effects[0].start_s": can't be negative`
  expect mistake_in_effect(`"file": "a.csv", "strength_percent": 0`)
    == `"cues[0].effects[0].strength_percent": must be 1 to 100`
  expect mistake_in_effect(`"file": "a.csv", "start": 1`).ends_with("Did you mean start_s?")
}

test "a strength is a whole percent from 1 to 100, for a cue as for an effect" {
  (value, reason) = each(
    ("0", "must be 1 to 100"),
    ("101", "must be 1 to 100"),
    ("50.5", "must be a whole number"),
    ("null", "is null"),
  )

  field = "\"strength_percent\": {value}"
  expect mistake_in_effect("\"file\": \"a.csv\", {field}")
    == "\"cues[0].effects[0].strength_percent\": {reason}"
  expect mistake_in("\{\"name\": \"A\", {field}, \"effects\": [\{\"file\": \"a.csv\"}]}")
    == "\"cues[0].strength_percent\": {reason}"
}

test "a second list of effects is refused, and doesn't replace the first" {
  effects = `"effects": [{"file": "a.csv"}]`
  expect mistake_in("\{\"name\": \"A\", {effects}, {effects}}")
    == `"cues[0].effects": appears twice`
}

// Takes the fields of each effect, apart from its file.
fn cue_with(effects: [Str]) -> Text {
  entries = effects.map(fields => "\{\"file\": \"a.csv\", {fields}}")
  "\{\"name\": \"A\", \"effects\": [{entries.join(", ")}]}"
}

fn start_counts(effects: [Str], tick_hz: Positive) -> List<Int> {
  cue = parse(sheet_json(cue_with(effects))).cues[0]
  cue.windows(tick_hz).map(window => Int(window.start_count))
}

test "a window that ends before it begins, or that also moves with another, is refused" {
  expect mistake_in(cue_with([`"start_s": 1, "latest_start_s": 0.999999`]))
    == `"cues[0].effects[0].latest_start_s": can't be before start_s`
  expect mistake_in(cue_with([`"latest_start_s": 1`, `"latest_start_s": 1, "moves_with": 1`]))
    == `"cues[0].effects[1].moves_with": can't be given with latest_start_s`
}

test "an effect can only move with one that has a window" {
  number = each(Int.min_value(), -1, 0, 2, 3, 4, 5, Int.max_value())
  effects = [`"latest_start_s": 1`, `"start_s": 1`, `"moves_with": 1`, "\"moves_with\": {number}"]
  expect mistake_in(cue_with(effects))
    == `"cues[0].effects[3].moves_with": must be the number, from 1, of an effect in this cue that has a window`
}

test "a bad value in a window's field is refused, and never read as no window" {
  (field, value) = each(
    ("latest_start_s", each("null", "-1", "2e9", `"1"`)),
    ("moves_with", each("null", "1.5", "1e30", `"1"`, "true")),
  )

  expect mistake_in(cue_with([`"latest_start_s": 1`, "\"{field}\": {value}"]))
    .starts_with("\"cues[0].effects[1].{field}\": ")
}

test "a window has a start for each tick, up to a thousandth of a tick past its end" {
  hz = each(0.5, 60.0, 1000.0)
  start = each(0.0, 0.37, 290.0)
  (ticks, count) = each((0.0, 1), (0.5, 1), (2.998, 3), (2.999, 4), (3.0, 4), (3.9, 4))
  expect start_counts(["\"start_s\": {start}, \"latest_start_s\": {start + ticks / hz}"], hz)
    == [count]
}

test "a million timings are allowed, and no more" {
  (short, long) = (`"latest_start_s": 999`, `"latest_start_s": 1000`)
  expect start_counts([short, short, `"latest_start_s": 0`], 1.0) == [1000, 1000, 1]
  expect start_counts([`"latest_start_s": 999999`], 1.0) == [1_000_000]

  expect start_counts([short, long], 1.0) fails Mistake {
    message: `the cue "A" has more than a million timings`,
  }

  expect start_counts([`"latest_start_s": 1000000`], 1.0) fails Mistake { .. }
  expect start_counts([`"latest_start_s": 1e9`, `"latest_start_s": 1e9`], 1e9) fails Mistake { .. }
  expect start_counts(List.filled(64, `"latest_start_s": 1`), 1.0) fails Mistake { .. }
}

test "a start that couldn't be written in a sheet is refused" {
  window = `"latest_start_s": 2`
  expect start_counts([window, `"start_s": 999999998, "moves_with": 1`], 1.0) == [3]
  expect start_counts([window, `"start_s": 999999999, "moves_with": 1`], 1.0) fails Mistake {
    message: `in the cue "A", moves_with lets effect 2 start after a billion seconds`,
  }

  expect start_counts([`"start_s": 999999999.0005, "latest_start_s": 1e9`], 1.0) fails Mistake {
    message: `in the cue "A", latest_start_s lets effect 1 start after a billion seconds`,
  }
}
