import ./fixtures { upright_platform, upright_platform_json }

const second_leg = `"cabin_mm": [0, 500, 0]`

fn mistake_with(original: Str, replacement: Str) -> Text {
  _ = parse(upright_platform_json.replace(original, replacement)) catch e { return e.message }
  "no mistake"
}

fn with_own_limits(limits: Str) -> Platform {
  parse(upright_platform_json.replace(second_leg, second_leg + `, "limits": ` + limits))
}

test "a platform is read" {
  expect parse(upright_platform_json) == upright_platform()

  leg = parse(upright_platform_json.replace(second_leg, `"cabin_mm": [1, 502, 3]`)).legs[1]
  expect leg.base == vec3(0.0, 500.0, 0.0) and leg.cabin == vec3(1.0, 502.0, 3.0)
}

test "a leg's own limits replace just those, for just that leg" {
  var expected = upright_platform()
  expected.legs[1].limits.min_length = 950.0
  expected.legs[1].limits.max_speed = 50.0
  expect with_own_limits(`{"min_length_mm": 950, "max_speed_mm_s": 50}`) == expected

  expected = upright_platform()
  expected.legs[1].limits.max_length = 1050.0
  expected.legs[1].limits.max_acceleration = 70.0
  expect with_own_limits(`{"max_length_mm": 1050, "max_acceleration_mm_s2": 70}`) == expected
}

test "a syntax error is given by its line" {
  expect mistake_with(`: 200,`, `: 200,,`) == "line 7: this isn't valid JSON"
}

test "a missing or misspelled limit is refused" {
  expect mistake_with(`"max_speed_mm_s": 200,`, "") == `"limits.max_speed_mm_s": is needed`
  expect mistake_with(second_leg, second_leg + `, "limits": {"max_speed": 5}`)
    == `"legs[1].limits": line 12: the name at column 66 isn't allowed here. Did you mean max_speed_mm_s?`
}

test "a number that's out of range is refused" {
  expect mistake_with(`"tick_hz": 10`, `"tick_hz": 0`) == `"tick_hz": must be more than 0`
  expect mistake_with(`: 200`, each(`: 1e300`, `: "NaN"`, `: "Infinity"`))
    == `"limits.max_speed_mm_s": must be within a billion of 0`
}

const shared_limits: List<(Text, Int)> = [
  ("min_length_mm", 900),
  ("max_length_mm", 1100),
  ("max_speed_mm_s", 200),
  ("max_acceleration_mm_s2", 1500),
]

test "none of the four shared limits can be left out" {
  left_out = each(0..4)
  var fields = shared_limits.map(((name, value)) => "\"{name}\": {value}")
  all = "\{\n    {fields.join(",\n    ")}\n  }"
  fields.remove(left_out)
  expect mistake_with(all, "\{{fields.join(", ")}}")
    == "\"limits.{shared_limits[left_out].0}\": is needed"
}

test "no limit, shared or a leg's own, can be switched off by its value" {
  (name, usual) = shared_limits[each(0..4)]
  (value, reason) = each(
    ("0", "must be more than 0"),
    ("-1", "must be more than 0"),
    ("1000000001", "must be within a billion of 0"),
    (`"Infinity"`, "must be within a billion of 0"),
    (`"NaN"`, "must be within a billion of 0"),
  )

  field = "\"{name}\": {value}"
  expect mistake_with("\"{name}\": {usual}", field) == "\"limits.{name}\": {reason}"
  expect mistake_with(second_leg, "{second_leg}, \"limits\": \{{field}}")
    == "\"legs[1].limits.{name}\": {reason}"
}

test "a leg's own limit that's null leaves the shared one in force" {
  expect with_own_limits("\{\"{shared_limits[each(0..4)].0}\": null}") == upright_platform()
}

test "a limit that's given twice is refused" {
  expect mistake_with(`: 200,`, `: 200, "max_speed_mm_s": 900,`)
    == `"limits.max_speed_mm_s": appears twice`
}

test "no coordinate can be left out, or be out of range" {
  (place, field, usual) =
    each(("pivot_mm", "pivot_mm", "[0, 0, 1000],"), ("legs[1].base_mm", "base_mm", "[0, 500, 0],"))

  expect mistake_with("\"{field}\": {usual}", "") == "\"{place}\": is needed"
  expect mistake_with(usual, "[0, {each("-1000000001", `"NaN"`)}, 0],")
    == "\"{place}[1]\": must be within a billion of 0"
  expect mistake_with(", {second_leg}", "") == `"legs[1].cabin_mm": is needed`
  expect mistake_with(`"tick_hz": 10,`, "") == `"tick_hz": is needed`
}

test "there are six legs, whose joints have three coordinates" {
  expect mistake_with(`{"base_mm": [0, 500, 0], "cabin_mm": [0, 500, 0]},`, "")
    == `"legs": has the wrong number of items`
  expect mistake_with(second_leg, `"cabin_mm": [0, 500]`)
    == `"legs[1].cabin_mm": has the wrong number of items`
}

test "every leg has room to move both ways from neutral" {
  expect mistake_with(second_leg, `"cabin_mm": [0, 500, 100]`)
    == "leg 2 is 1100 mm long at neutral, which isn't inside its travel of 900 to 1100 mm"
  expect mistake_with(`: 900`, `: 1200`)
    == "leg 1 is 1000 mm long at neutral, which isn't inside its travel of 1200 to 1100 mm"
}

test "a leg's room is judged by its own limits, on its rounded length" {
  expect mistake_with(second_leg, second_leg + `, "limits": {"min_length_mm": 1000}`)
    == "leg 2 is 1000 mm long at neutral, which isn't inside its travel of 1000 to 1100 mm"
  expect mistake_with(second_leg, `"cabin_mm": [0, 500, 99.9996]`)
    == "leg 2 is 1100 mm long at neutral, which isn't inside its travel of 900 to 1100 mm"
  expect mistake_with(second_leg, `"cabin_mm": [0, 500, 99.999]`) == "no mistake"
}
