fn mistake_in(text: Str) -> Text {
  _ = parse(text) catch e { return e.message }
  "no mistake"
}

test "each column goes to its own axis, in any order" {
  effect = parse(
    "yaw_deg,pitch_deg,roll_deg,time_s,heave_mm,sway_mm,surge_mm\n6,5,4,0,3,2,1\n0,0,0,1,0,0,0"
  )
  expect effect.first().pose
    == Pose { surge: 1.0, sway: 2.0, heave: 3.0, roll: 4.0, pitch: 5.0, yaw: 6.0 }
  expect effect.last() == Keyframe { time: 1.0, pose: pose.neutral }
}

test "a spreadsheet's export is read" {
  effect = parse("\u{feff}time_s, heave_mm\r\n0,\"0\"\r\n\r\n1.5E+0, -2\r\n")
  expect effect.last() == Keyframe { time: 1.5, pose: Pose { heave: -2.0 } }
}

test "the pose moves in a straight line between rows" {
  effect = parse("time_s,heave_mm,roll_deg\n1,10,0\n2,20,-4\n6,0,4")
  expect effect.pose_at(0.0) == Pose { heave: 10.0 }
  expect effect.pose_at(1.0) == Pose { heave: 10.0 }
  expect effect.pose_at(1.25) == Pose { heave: 12.5, roll: -1.0 }
  expect effect.pose_at(2.0) == Pose { heave: 20.0, roll: -4.0 }
  expect effect.pose_at(5.0) == Pose { heave: 5.0, roll: 2.0 }
  expect effect.pose_at(6.0) == Pose { roll: 4.0 }
  expect effect.pose_at(7.0) == Pose { roll: 4.0 }
}

test "a header that could hide a movement is refused" {
  expect mistake_in("time_s,heave\n0,0\n1,0")
    == "unknown column \"heave\": the columns are time_s, surge_mm, sway_mm, heave_mm, roll_deg, pitch_deg, yaw_deg"
  expect mistake_in(each("", "time_s\n0\n1", "roll_deg,heave_mm\n0,0\n1,0"))
    == "the first row must name time_s and at least one axis"
  expect mistake_in("time_s,heave_mm, heave_mm\n0,0,0\n1,9,0").starts_with("line 1: ")
}

test "a row that isn't all numbers is refused" {
  expect mistake_in("time_s,heave_mm\n0,0\n1,{each("", "nan", "inf", "1e999", "5mm")}")
    == "line 3: heave_mm must be a number"
  expect mistake_in("time_s,heave_mm\n0,0\n1,-2e9")
    == "line 3: heave_mm must be within a billion of 0"
  expect mistake_in("time_s,heave_mm\n0,0\n{each("1", "1,2,5")}").starts_with("line 3: ")
}

test "a bad cell in any column is refused, and never read as 0" {
  names = ["time_s", "surge_mm", "sway_mm", "heave_mm", "roll_deg", "pitch_deg", "yaw_deg"]
  at = each(0..7)
  (cell, reason) = each(
    ("", "must be a number"),
    (" ", "must be a number"),
    ("-", "must be a number"),
    (`"1,5"`, "must be a number"),
    ("1000000001", "must be within a billion of 0"),
    ("-1000000001", "must be within a billion of 0"),
  )

  row = List.filled_by(7, column => if column == at { "{cell}" } else { "1" }).join(",")
  expect mistake_in("{names.join(",")}\n0,0,0,0,0,0,0\n{row}\n2,0,0,0,0,0,0")
    == "line 3: {names[at]} {reason}"
}

test "a billion itself is allowed" {
  expect parse("time_s,heave_mm\n0,0\n1e9,-1e9").last()
    == Keyframe { time: 1e9, pose: Pose { heave: -1e9 } }
}

test "a damaged row doesn't end the effect early" {
  (row, reason) = each(
    (`"2,900`, "a quote isn't closed"),
    ("#2,900", "time_s must be a number"),
    (",", "time_s must be a number"),
    ("0.5,900", "time_s must be later than in the row above"),
  )

  expect mistake_in("time_s,heave_mm\n0,0\n1,0\n{row}\n3,0\n") == "line 4: {reason}"
}

test "times start at 0 or later, and rise" {
  expect mistake_in("time_s,heave_mm\n-1,0\n1,0") == "line 2: time_s can't be negative"
  expect mistake_in("time_s,heave_mm\n1,0\n{each("1", "0.5")},0")
    == "line 3: time_s must be later than in the row above"
  expect mistake_in("time_s,heave_mm\n{each("", "0,5")}") == "an effect needs at least two rows"
}

fn crowded_end(rows: Str, tick_hz: Positive) -> Text {
  parse("time_s,roll_deg\n{rows}").check_ends(tick_hz) catch e { return e.message }
  "no mistake"
}

test "an end row that's away from neutral has to be over two thousandths of a tick from the next" {
  hz = each(0.5, 60.0, 1000.0)
  (gap, is_close) = each((1e-6, true), (2e-3, true), (2.001e-3, false), (1.0, false))
  (roll, is_away) = each(("0", false), ("0.00049", false), ("0.0005", true), ("-9", true))
  tick = each(7.0, 7.5)
  (end, rows) = each(
    ("first", "{tick / hz},{roll}\n{(tick + gap) / hz},1\n{20.0 / hz},0"),
    ("last", "0,0\n{(tick - gap) / hz},1\n{tick / hz},{roll}"),
  )

  expect crowded_end(rows, hz)
    == if is_close and is_away {
      "the {end} row is away from neutral, and within two thousandths of a tick of the row next to it"
    } else {
      "no mistake"
    }
}

test "rows in the middle of an effect may be as close as they like" {
  expect crowded_end("0,1\n1,9\n1.000001,2\n2,1", 50.0) == "no mistake"
}

test "a damaged file is read or refused, and never panics" (position: u8, byte: u8?) {
  var bytes = copy "time_s,heave_mm,roll_deg\n0,0,0\n0.5,\"12\",-1e1\n1,0,0\n".bytes
  at = Int(position) % bytes.size
  if byte is some(new_byte) { bytes[at] = new_byte } else { bytes.truncate(at) }
  _ = mistake_in(bytes.utf8_lossy())
}
