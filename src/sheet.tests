fn mistake_in(cues: Str) -> Text {
  _ = parse("\{\"cues\": [{cues}]}") catch e { return e.message }
  "no mistake"
}

fn mistake_in_effect(fields: Str) -> Text {
  mistake_in("\{\"name\": \"A\", \"effects\": [\{{fields}}]}")
}

test "a sheet that would pass by checking nothing is refused" {
  expect mistake_in("") == `"cues": must list a cue`
  expect mistake_in(`{"name": "A", "effects": []}`) == `"cues[0].effects": must list an effect`
}

test "each cue has a name of its own" {
  cue = `{"name": "A", "effects": [{"file": "a.csv"}]}`
  expect mistake_in("{cue}, {cue}") == `two cues are named "A"`
  expect mistake_in("{cue}, {cue.replace("A", "B")}, {cue}") == `two cues are named "A"`
  expect mistake_in(cue.replace("A", " ")) == `"cues[0].name": can't be blank`
}

test "an effect's fields are checked" {
  expect mistake_in_effect(`"file": ""`) == `"cues[0].effects[0].file": can't be blank`
  expect mistake_in_effect(`"file": "a.csv", "start_s": -1`)
    == `"cues[0].effects[0].start_s": can't be negative`
  expect mistake_in_effect(`"file": "a.csv", "strength_percent": 0`)
    == `"cues[0].effects[0].strength_percent": must be 1 to 100`
  expect mistake_in_effect(`"file": "a.csv", "start": 1`).ends_with("Did you mean start_s?")
}

test "a strength is a whole percent from 1 to 100, for a cue as for an effect" {
  (value, reason) = each(
    ("0", "must be 1 to 100"),
    ("101", "must be 1 to 100"),
    ("50.5", "must be a whole number"),
    ("null", "is null"),
  )

  field = "\"strength_percent\": {value}"
  expect mistake_in_effect("\"file\": \"a.csv\", {field}")
    == "\"cues[0].effects[0].strength_percent\": {reason}"
  expect mistake_in("\{\"name\": \"A\", {field}, \"effects\": [\{\"file\": \"a.csv\"}]}")
    == "\"cues[0].strength_percent\": {reason}"
}

test "a second list of effects is refused, and doesn't replace the first" {
  effects = `"effects": [{"file": "a.csv"}]`
  expect mistake_in("\{\"name\": \"A\", {effects}, {effects}}")
    == `"cues[0].effects": appears twice`
}
