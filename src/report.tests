// Each expected report here was worked out by hand, or in whole numbers.
import ./fixtures { heave_cue, heave_layer, layer_of, upright_platform, with_windows }
import ./layer { Layer, Percent }
import ./platform { Limits }
import ./verdict

fn report_on(platform: Platform, cue: Cue) -> Text {
  describe(platform, cue, verdict.check(platform, cue))
}

fn notes_on(layers: List<Layer>) -> List<Text> {
  report = report_on(upright_platform(), Cue { name: "cue", layers })
  report.lines().filter(line => line.contains("Note:")).map(line => "{line.trim()}")
}

test "each finding has its own leg, fault, limit and unit" {
  var platform = upright_platform()
  platform.legs[1].limits.max_acceleration = 850.0
  platform.legs[2].limits.max_speed = 45.5
  platform.legs[3].limits.max_length = 1003.0
  platform.legs[5].limits.min_length = 997.0
  expect report_on(platform, heave_cue([0, -4, -5, -4, 0, 5, 0])) == """
    FAIL cue: 4 findings in 9 ticks
      ticks  seconds      leg  fault                     peak  limit       peak at
      1-3    0.100-0.300    6  too short              995.000  997 mm      0.200 s
      5-6    0.500-0.600    3  too fast                50.000  45.5 mm/s   0.500 s
      5-5    0.500-0.500    4  too long              1005.000  1003 mm     0.500 s
      6-6    0.600-0.600    2  accelerates too hard  1000.000  850 mm/s^2  0.600 s
      Worst leg: 6, at 166.7% of its inward travel (995.000 mm at 0.200 s).
      Passes if the whole cue is turned down to 60%.

    """
}

test "the worst leg is named with the limit that it comes closest to" {
  leg = each(0..6)
  usual = upright_platform().legs[leg].limits
  (limits, words) = each(
    (Limits { ..usual, min_length: 995.0 }, "80.0% of its inward travel (996.000 mm at 0.300 s)"),
    (
      Limits { ..usual, max_length: 1004.0 },
      "50.0% of its outward travel (1002.000 mm at 0.100 s)",
    ),
    (Limits { ..usual, max_speed: 40.0 }, "100.0% of its speed limit (40.000 mm/s at 0.300 s)"),
    (
      Limits { ..usual, max_acceleration: 800.0 },
      "87.5% of its acceleration limit (700.000 mm/s^2 at 0.400 s)",
    ),
  )

  var platform = upright_platform()
  platform.legs[leg].limits = limits
  expect report_on(platform, heave_cue([0, 2, 0, -4, -1, 0]))
    == "PASS cue: 8 ticks\n  Worst leg: {leg + 1}, at {words}.\n"
}

test "a cue that doesn't move says so" {
  expect report_on(upright_platform(), heave_cue([0, 0])) == "PASS cue: 4 ticks\n  No leg moves.\n"
}

test "a jump on any axis, either way, has a note that names its effect, whatever the verdict" {
  axis = each("surge_mm", "sway_mm", "heave_mm", "roll_deg", "pitch_deg", "yaw_deg")
  amount = each("0.0005", "0.001", "-30")
  begins = "Note: effect 2 (step.csv) begins away from neutral, so it jumps at 2.500 s."
  ends = "Note: effect 2 (step.csv) ends away from neutral, so it jumps at 3.000 s."
  (first, last, notes) = each(
    (amount, "0", "{begins}"),
    ("0", amount, "{ends}"),
    (amount, amount, "{begins} {ends}"),
    ("-0", "0", ""),
    ("0.00049", "-0.00049", ""),
  )

  step = layer_of("time_s,{axis}\n0.5,{first}\n0.7,1\n1,{last}")
  other = heave_layer([0, each(0, 200), 0])
  layer = Layer { ..step, name: "step.csv", start: 2.0, strength: each(1, 100) }
  expect notes_on([other, layer]).join(" ") == notes
}

test "a pass has its notes first, and then its warnings" {
  unseen = layer_of("time_s,heave_mm\n0.02,0\n0.05,9\n0.08,0")
  expect report_on(upright_platform(), Cue { name: "cue", layers: [unseen, heave_layer([0, 3])] })
    == """
      PASS cue: 4 ticks
        Note: effect 2 (effect) ends away from neutral, so it jumps at 0.100 s.
        Warning: effect 1 (effect) moves only between ticks, so it wasn't checked. Is tick_hz right?
        Worst leg: 1, at 40.0% of its acceleration limit (600.000 mm/s^2 at 0.200 s).

      """
}

test "an effect's name can't send codes to the terminal" {
  expect notes_on([Layer { ..heave_layer([200, 0]), name: "\u{1b}[2J" }])
    == ["Note: effect 1 (\u{fffd}[2J) begins away from neutral, so it jumps at 0.000 s."]
}

test "a failing cue with windows has its timings first, and its failing starts after the worst leg" {
  var platform = upright_platform()
  for edit leg in platform.legs { leg.limits.max_acceleration = 9000.0 }
  platform.legs[2].limits.max_length = 1010.0

  // Only a step and a bump on the same tick fail. The last effect moves with the first.
  step = heave_layer([6, 6])
  still = Layer { ..heave_layer([0, 0]), start: 1.0 }
  var cue = with_windows([
    (Layer { ..step, start: 0.1 }, 4),
    (Layer { ..heave_layer([0, 6, 0]), start: 0.3 }, 2),
    (still, 0),
  ])
  cue.layers[2].window = 0
  expect report_on(platform, cue) == """
    FAIL cue: 1 finding in 16 ticks
      Timings: 8 checked, 3 failed.
      Worst timing: effect 1 (effect) starts at 0.300 s.
      Worst timing: effect 2 (effect) starts at 0.300 s.
      ticks  seconds      leg  fault         peak  limit    peak at
      4-4    0.400-0.400    3  too long  1012.000  1010 mm  0.400 s
      Note: effect 1 (effect) begins away from neutral, so it jumps at 0.300 s.
      Note: effect 1 (effect) ends away from neutral, so it jumps at 0.400 s.
      Worst leg: 3, at 120.0% of its outward travel (1012.000 mm at 0.400 s).
      Can fail if effect 1 (effect) starts at 0.300-0.400 s.
      Can fail if effect 2 (effect) starts at 0.300-0.400 s.
      Passes if the whole cue is turned down to 83%.
      Passes if only effect 1 (effect) is turned down to 66%.
      Passes if only effect 2 (effect) is turned down to 66%.

    """
}

test "a passing cue with a window has its counts in plain digits, ahead of any warning" {
  unseen = layer_of("time_s,heave_mm\n0.02,0\n0.05,9\n0.08,0")
  expect report_on(upright_platform(), with_windows([(unseen, 1000)])) == """
    PASS cue: 3 ticks
      Timings: 1000 checked, 0 failed.
      Worst timing: effect 1 (effect) starts at 0.000 s.
      Warning: effect 1 (effect) moves only between ticks, so it wasn't checked. Is tick_hz right?
      No leg moves.

    """
}

// Rows are a third of a tick apart, so whole numbers say which of them fall on ticks.
type Third = Int where 0 <= it <= 30
type Heights = List<Height> where 2 <= it.size <= 8
type Height = Int where -1 <= it <= 1

test "a report warns of an effect exactly when it moves and no tick shows it" (
  start: Third,
  heights: Heights,
  strength: Percent,
) {
  axis = each("surge_mm", "sway_mm", "heave_mm", "roll_deg", "pitch_deg", "yaw_deg")
  other = heave_layer([0, each(0, 5, 200), 0])

  var csv = "time_s,{axis}", is_seen = false
  for row, height in heights {
    csv.add("\n{F64(row) / 30.0},{F64(height) / 100.0}")
    if height != 0 and (start + row) % 3 == 0 { is_seen = true }
  }

  layer = Layer { ..layer_of(csv), name: "shake.csv", start: F64(start) / 30.0, strength }
  report = report_on(upright_platform(), Cue { name: "cue", layers: [other, layer] })
  warnings = if heights.any(height => height != 0) and not is_seen { 1 } else { 0 }
  expect report.count("Warning:") == warnings
  expect report.count("Warning: effect 2 (shake.csv) moves only between ticks") == warnings
}

// Times here are in fifths of a tick, and rows are an odd number of them apart, so that no pose at
// a tick is a tie in the rounding. Offsets are in thousandths, and close to multiples of half of
// what an axis may stray by.
type Fifths = Int where 0 <= it <= 14
type Small = Int where -3 <= it <= 3
type Pause = Int where 0 <= it <= 3
type Axis = Int where 0 <= it < 6
data Row { pause: Pause, halves: Small, nudge: Small }
data Trace { start: Fifths, axis: Axis, rows: List<Row> } where 2 <= rows.size <= 8

fn Trace.margin(self) -> Int {
  if @axis < 3 { 1000 } else { 100 }
}

fn Trace.time(self, row: Int) -> Int { @rows[..=row].sum(each => 2 * each.pause + 1) }
fn Trace.offset(self, row: Int) -> Int { @rows[row].halves * @margin() / 2 + @rows[row].nudge }

// This is 105 times the offset, which makes it a whole number.
fn Trace.at_tick(self, tick: Int) -> Int {
  time = (5 * tick - @start).clamp(@time(0), @time(@rows.size - 1))
  var next = 1
  while @time(next) < time { next += 1 }
  (from, to) = (@time(next - 1), @time(next))
  105 * (@offset(next - 1) * (to - time) + @offset(next) * (time - from)) / (to - from)
}

// Returns the time in the cue of the first row that's too far beyond the ticks around it.
fn Trace.first_stray(self) -> Int? {
  for row in 0..@rows.size {
    time = @start + @time(row)
    (before, after) = (@at_tick(time / 5), @at_tick(time.ceil_div(5)))
    beyond = max(105 * @offset(row) - max(before, after), min(before, after) - 105 * @offset(row))
    if 2 * beyond > 105 * (2 * @margin() + 1) { return time }
  }

  none
}

// The other axis that's named moves too, but in a straight line.
fn Trace.csv(self) -> Text {
  axes = ["surge_mm", "sway_mm", "heave_mm", "roll_deg", "pitch_deg", "yaw_deg"]
  var csv = "time_s,{axes[@axis]},{axes[(@axis + each(1, 3)) % 6]}"
  for row in 0..@rows.size {
    csv.add("\n{F64(@time(row)) / 50.0},{F64(@offset(row)) / 1000.0},{F64(@time(row)) / 10.0}")
  }

  csv
}

test "a report warns of an effect exactly when a row is too far beyond the ticks around it" (
  trace: Trace,
  strength: Percent,
) {
  layer = Layer { ..layer_of(trace.csv()), start: F64(trace.start) / 50.0, strength }
  cue = with_windows([(heave_layer([0, 0, 0, 0, 0, each(7, 200), 0]), 0), (layer, each(0, 4))])
  outcome = verdict.check(upright_platform(), Cue { ..cue, strength })
  report = describe(upright_platform(), cue, outcome)

  time = trace.first_stray()
  is_unseen = report.contains("moves only between ticks")
  expect report.count("goes further") == if time is none or is_unseen { 0 } else { 1 }
  if time is some(fifths) and not is_unseen {
    when = (F64(fifths + 5 * (outcome.survey?.worst_timing else 0)) / 50.0).to_fixed(3)
    expect report.contains(
      "  Warning: effect 2 (effect) goes further between ticks than was checked, first at {when} s.\n"
    )
  }
}

// A start misses its tick by this many ten-thousandths of a tick.
table Miss   | amount: Int {
  exact      | 0
  just_early | -10
  just_late  | 10
  too_early  | -11
  too_late   | 11
  halfway    | 5000
}

// Each shape of effect gets another warning about its rows, or none, wherever it starts.
type Shape = still | unseen | spiked
type Role = fixed | one_start | two_starts | follows
type Tick = Int where 1 <= it <= 100
data Part { tick: Tick, miss: Miss, shape: Shape, role: Role }
type Parts = List<Part> where 1 <= it.size <= 4

fn Part.layer(self, tick_hz: F64) -> Layer {
  rows = match @shape {
    :still => "0,0\n{1.0 / tick_hz},0"
    :unseen => "{0.1 / tick_hz},0\n{0.2 / tick_hz},900\n{0.3 / tick_hz},0"
    :spiked => "0,1\n{0.1 / tick_hz},1\n{0.2 / tick_hz},900\n{0.3 / tick_hz},1\n{2.0 / tick_hz},1"
  }

  start = F64(@tick * 10_000 + @miss.amount) / 1e4 / tick_hz
  Layer { ..layer_of("time_s,heave_mm\n{rows}"), start }
}

test "each window with no start on a tick is warned of, in order, after its effect's other warning" (
  parts: Parts,
) {
  platform = Platform { ..upright_platform(), tick_hz: each(10.0, 59.94) }
  var cue = with_windows(parts.map(part => {
    starts = match part.role {
      :one_start => 1
      :two_starts => 2
      :fixed | :follows => 0
    }

    (part.layer(platform.tick_hz), starts)
  }))

  var expected = List<Text>()
  for at, part in parts {
    if part.role is :follows and not cue.windows.is_empty() { cue.layers[at].window = 0 }
    prefix = "  Warning: effect {at + 1} (effect)"
    if part.shape is :unseen { expected.push("{prefix} moves only between ticks") }
    if part.shape is :spiked {
      expected.push("{prefix} goes further between ticks than was checked")
    }

    if part.role is :one_start | :two_starts and part.miss.amount.abs() > 10 {
      expected.push("{prefix} has a window that begins between ticks")
    }
  }

  report = report_on(platform, cue)
  warnings = report.lines().filter(line => line.contains("Warning:"))
  expect warnings.map(line => "{line.cut(',').0}") == expected
}
