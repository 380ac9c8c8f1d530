// These tests run the real main on a simulated machine.
import server/scenarios { CommandResult, run_command, start_command, write_file }
import ./fixtures { upright_platform_json }
import ./machine { with_platform, write_sheet }

// Runs a test's commands beside a platform, and a folder that has these cues and a few effects.
fn with_cues(cues: Str, scene: fn()) {
  with_platform(upright_platform_json, () => {
    write_sheet("show/cues.json", cues)
    write_file("show/bump.csv", "time_s,heave_mm\n0,0\n0.1,5\n0.2,0\n")
    write_file("show/swell.csv", "time_s,heave_mm\n0,0\n1,60\n2,0\n")
    write_file("common/dip.csv", "time_s,heave_mm\n0,0\n0.1,-2\n0.2,0\n")
    scene()
  })
}

fn run_on_cues(options: Str = "") -> CommandResult {
  run_command("platform.json show/cues.json {options}")
}

fn refusal(message: Str) -> CommandResult {
  CommandResult { exit_code: 2, stderr: "cuecheck: {message}\n" }
}

const bump = `{"name": "Bump", "effects": [{"file": "bump.csv"}]}`

const double_swell = `{"name": "Double", "effects": [{"file": "swell.csv"}, {"file": "swell.csv"}]}`

test "a sheet whose cues all pass exits with 0" with scenarios {
  expected = """
    PASS Bump: 5 ticks
      Worst leg: 1, at 66.7% of its acceleration limit (1000.000 mm/s^2 at 0.200 s).

    1 of 1 cue passed.

    """
  with_cues(bump, () => { expect run_on_cues() == CommandResult { stdout: expected } })
}

test "one failing cue exits with 1, and the others are still checked" with scenarios {
  expected = """
    FAIL Double: 6 findings in 23 ticks
      ticks  seconds      leg  fault         peak  limit    peak at
      9-11   0.900-1.100    1  too long  1120.000  1100 mm  1.000 s
      9-11   0.900-1.100    2  too long  1120.000  1100 mm  1.000 s
      9-11   0.900-1.100    3  too long  1120.000  1100 mm  1.000 s
      9-11   0.900-1.100    4  too long  1120.000  1100 mm  1.000 s
      9-11   0.900-1.100    5  too long  1120.000  1100 mm  1.000 s
      9-11   0.900-1.100    6  too long  1120.000  1100 mm  1.000 s
      Worst leg: 1, at 120.0% of its outward travel (1120.000 mm at 1.000 s).
      Passes if the whole cue is turned down to 83%.
      Passes if only effect 1 (swell.csv) is turned down to 66%.
      Passes if only effect 2 (swell.csv) is turned down to 66%.

    PASS Bump: 5 ticks
      Worst leg: 1, at 41.7% of its acceleration limit (1000.000 mm/s^2 at 0.200 s).

    1 of 2 cues passed.

    """
  with_cues("{double_swell}, {bump}", () => {
    write_file("platform.json", upright_platform_json.replace("1500", "2400"))
    expect run_on_cues() == CommandResult { exit_code: 1, stdout: expected }
  })
}

test "a suggested strength passes when it's written in the sheet, and 1% more fails"
    with scenarios {
  (before, highest) = each((`"effects"`, 83), (`"file": "swell.csv"}]`, 66))
  extra = each(0, 1)
  cue = double_swell.replace(before, "\"strength_percent\": {highest + extra}, {before}")
  with_cues(cue, () => {
    write_file("platform.json", upright_platform_json.replace("1500", "2400"))
    expect run_on_cues().exit_code == extra
  })
}

test "a strength that's suggested for one side of a handover passes when it's written in"
    with scenarios {
  (strength, exit_code, line) = each(
    (100, 1, "Passes if only effect 2 (over.csv) is turned down to 95%."),
    (96, 1, "Passes if only effect 2 (over.csv) is turned down to 95%."),
    (95, 0, "Note: effect 2 (over.csv) begins away from neutral, so it jumps at 5.000 s."),
  )

  over = "\{\"file\": \"over.csv\", \"start_s\": 5, \"strength_percent\": {strength}}"
  with_cues("\{\"name\": \"Hill\", \"effects\": [\{\"file\": \"up.csv\"}, {over}]}", () => {
    write_file("show/up.csv", "time_s,heave_mm\n0,0\n5,50\n")
    write_file("show/over.csv", "time_s,heave_mm\n0,50\n5,105\n15,0\n")
    result = run_on_cues()
    expect result.exit_code == exit_code and result.stdout.contains(line)
  })
}

test "the report says when no strength helps" with scenarios {
  with_cues(bump, () => {
    write_file("show/bump.csv", "time_s,heave_mm\n0,0\n0.1,800\n0.2,0\n")
    result = run_on_cues()
    expect result.exit_code == 1
    expect result.stdout.ends_with(
      "  No lower strength passes, down to 1%.\n\n0 of 1 cue passed.\n"
    )
  })
}

test "a step that isn't a whole number from 1 to 50 is refused" with scenarios {
  step = each("0", "51", "-5", "2.5", "5%", "five", "''", "", "18446744073709551621")
  with_cues(bump, () => {
    result = run_on_cues("{each("", "--table Bump")} --step {step}")
    expect result.exit_code == 2 and result.stdout == "" and result.stderr.contains("--step")
  })
}

test "a strength that would fail once it's rounded down to the step isn't suggested"
    with scenarios {
  // The rise has to cancel the fall, which it does from 51% to 70%. The whole cue passes at 25%.
  opposed = `{"name": "Opposed", "effects": [{"file": "fall.csv"}, {"file": "rise.csv"}]}`
  (step, last_line) = each(
    (20, "Passes if only effect 2 (rise.csv) is turned down to 60%."),
    (25, "Passes if the whole cue is turned down to 25%."),
    (50, "No lower strength passes, in steps of 50%."),
  )

  with_cues(opposed, () => {
    write_file("show/fall.csv", "time_s,heave_mm\n0,0\n4,-601\n8,0\n")
    write_file("show/rise.csv", "time_s,heave_mm\n0,0\n4,1000\n8,0\n")
    result = run_on_cues("--step {step}")
    expect result.exit_code == 1
    expect result.stdout.ends_with("  {last_line}\n\n0 of 1 cue passed.\n")
  })
}

test "a failing cue's report points out an effect that jumps" with scenarios {
  (rows, note) = each(
    ("0,30\n1,0", "begins away from neutral, so it jumps at 2.000 s."),
    ("0,0\n1,30", "ends away from neutral, so it jumps at 3.000 s."),
  )
  with_cues(`{"name": "Step", "effects": [{"file": "step.csv", "start_s": 2}]}`, () => {
    write_file("show/step.csv", "time_s,heave_mm\n{rows}")
    result = run_on_cues()
    expect result.stdout.count("Note:") == 1
    expect result.stdout.contains("  Note: effect 1 (step.csv) {note}\n")
  })
}

test "an effect that no tick sees doesn't pass without a warning" with scenarios {
  (tick_hz, rows) = each(
    ("10", "0.02,0\n0.05,900\n0.08,0"),  // A jolt between two ticks
    ("0.1", "0,0\n1,900\n2,0"),          // A tick's length, given in place of the rate
  )

  expected = """
    PASS Bump: 3 ticks
      Warning: effect 1 (bump.csv) moves only between ticks, so it wasn't checked. Is tick_hz right?
      No leg moves.

    1 of 1 cue passed.

    """
  with_cues(bump, () => {
    write_file("platform.json", upright_platform_json.replace(": 10,", ": {tick_hz},"))
    write_file("show/bump.csv", "time_s,heave_mm\n{rows}")
    expect run_on_cues() == CommandResult { stdout: expected }
  })
}

test "a cue's name can't send codes to the terminal" with scenarios {
  with_cues(bump.replace("Bump", `\u001b[2J`), () => {
    result = run_on_cues()
    expect result.exit_code == 0 and not result.stdout.contains("\u{1b}")
  })
}

test "the table has every leg's readings at every tick" with scenarios {
  with_cues(bump, () => {
    result = run_on_cues("--table Bump")
    expect result.exit_code == 0 and result.stderr == ""

    lines = result.stdout.lines()
    expect lines[0].starts_with(
      "tick,time_s,leg1_length_mm,leg1_speed_mm_s,leg1_acceleration_mm_s2,leg2_"
    )
    expect lines[0].split(',').count() == 20
    expect lines[1..].map(line => "{line}") == [
      "0,0.000000" + ",1000.000,0.000,0.000".repeat(6),
      "1,0.100000" + ",1005.000,50.000,500.000".repeat(6),
      "2,0.200000" + ",1000.000,-50.000,-1000.000".repeat(6),
      "3,0.300000" + ",1000.000,0.000,500.000".repeat(6),
      "4,0.400000" + ",1000.000,0.000,0.000".repeat(6),
    ]
  })
}

test "the table never shows a negative zero" with scenarios {
  with_cues(bump, () => {
    write_file("show/bump.csv", "time_s,heave_mm\n0,0\n0.1,-0.000001\n0.2,0\n")
    expect run_on_cues("--table Bump").stdout.lines()[2]
      == "1,0.100000" + ",1000.000,0.000,0.000".repeat(6)
  })
}

test "a sheet gives starts and strengths, and names files from its own folder" with scenarios {
  mixed = `
    {"name": "Mixed", "strength_percent": 50, "effects": [
      {"file": "bump.csv", "strength_percent": 40},
      {"file": "../common/dip.csv", "start_s": 0.2}
    ]}
    `
  with_cues("{bump}, {mixed}", () => {
    rows =
      run_on_cues("--table Mixed").stdout.lines().map(line => "{line.split(',').get(2) else "?"}")
    expect rows[1..5] == ["1000.000", "1001.000", "1000.000", "999.000"]
  })
}

test "a window in the sheet is checked, and the table has its worst timing" with scenarios {
  late = `{"file": "bump.csv", "start_s": 0.3}`
  free = `{"file": "bump.csv", "latest_start_s": 0.5}`
  cues = """
    \{"name": "Free", "effects": [{late}, {free}]}, \{"name": "Met", "effects": [{late}, {late}]}
    """
  with_cues(cues, () => {
    expect run_on_cues().stdout.contains("Can fail if effect 2 (bump.csv) starts at 0.300-0.300 s.")
    expect run_on_cues("--table Free") == run_on_cues("--table Met")
  })
}

test "a cue with too many timings is refused before any cue is reported" with scenarios {
  endless = `{"name": "Endless", "effects": [{"file": "bump.csv", "latest_start_s": 1e9}]}`
  with_cues("{bump}, {endless}", () => {
    expect run_on_cues(each("", "--table Bump"))
      == refusal(`show/cues.json: the cue "Endless" has more than a million timings`)
  })
}

// A cue's length is made of its effect's start, its last row's time and its window, in half ticks.
type HalfTicks = Int where 1 <= it <= 199_000_000
type Delay = Int where 0 <= it <= 900
type Excess = Int where -4 <= it <= 4

test "a sheet is refused exactly when some timing of a cue has over 100,000,000 ticks" (
  last_row: HalfTicks,
  delay: Delay,
  excess: Excess,
) with scenarios {
  hz = each(0.5, 64.0)
  start = 2 * (100_000_000 - 3 - delay) - last_row + excess
  fields = "\"file\": \"long.csv\", \"start_s\": {F64(start) / 2.0 / hz}"
  effects = each(
    "\{\"file\": \"long.csv\", \"start_s\": {F64(start + 2 * delay) / 2.0 / hz}}",
    "\{{fields}, \"latest_start_s\": {F64(start + 2 * delay) / 2.0 / hz}}",
    "\{\"file\": \"bump.csv\", \"latest_start_s\": {F64(delay) / hz}}, \{{fields}, \"moves_with\": 1}",
  )

  // Asking for the other cue's table reads the whole sheet, without going through this one's ticks.
  other = `{"file": "bump.csv", "latest_start_s": 4}`
  with_cues("{bump}, \{\"name\": \"Long\", \"effects\": [{effects}, {other}]}", () => {
    write_file("platform.json", upright_platform_json.replace(": 10,", ": {hz},"))
    write_file("show/long.csv", "time_s,heave_mm\n0,0\n{F64(last_row) / 2.0 / hz},0\n")
    result = run_on_cues("--table Bump")
    if excess >= 2 {
      expect result == refusal(`show/cues.json: the cue "Long" has more than 100,000,000 ticks`)
    } else {
      expect result.exit_code == 0 and result.stderr == ""
    }
  })
}

test "a file that's missing or wrong is named" with scenarios {
  with_cues(bump, () => {
    expect run_command("none.json show/cues.json") == refusal("none.json: no such file or folder")
    expect run_on_cues("--table Thump") == refusal(`show/cues.json: no cue is named "Thump"`)

    write_file("show/bump.csv", "time_s,heave_mm\n0,0\n1,up\n")
    expect run_on_cues() == refusal("show/bump.csv: line 3: heave_mm must be a number")

    write_file("platform.json", upright_platform_json.replace(": 200", ": -1"))
    expect run_on_cues() == refusal(`platform.json: "limits.max_speed_mm_s": must be more than 0`)
  })
}

test "a sheet that's missing or wrong, or names a missing effect, is named" with scenarios {
  with_cues("", () => {
    expect run_command("platform.json none.json") == refusal("none.json: no such file or folder")
    expect run_on_cues() == refusal(`show/cues.json: "cues": must list a cue`)

    write_sheet("show/cues.json", `{"name": "Bump", "effects": [{"file": "none.csv"}]}`)
    expect run_on_cues() == refusal("show/none.csv: no such file or folder")
  })
}

test "a mistake in the last cue's file is refused before any cue is reported" with scenarios {
  (contents, reason) = each(
    (concat(["time_s,heave_mm\n0,0\n1,\n"]), "line 3: heave_mm must be a number"),
    (concat(["time_s,heave_mm\n0,0\n1,0\n", [0xff]]), "it isn't UTF-8 text"),
    (concat([""]), "the first row must name time_s and at least one axis"),
  )

  with_cues("{bump}, {double_swell}", () => {
    write_file("show/swell.csv", contents)
    expect run_on_cues(each("", "--table Bump")) == refusal("show/swell.csv: {reason}")
  })
}

test "an effect whose name can't be a file's is refused" with scenarios {
  with_cues(bump.replace("bump.csv", `a\u0000b`), () => {
    expect run_on_cues() == refusal(`show/cues.json: "a\x00b" can't be a file's name`)
  })
}

test "a command line that leaves out the sheet doesn't look like a pass" with scenarios {
  with_cues(bump, () => {
    result = run_command("platform.json")
    expect result.exit_code == 2 and result.stdout == ""
  })
}

test "a reader that goes away ends the tool with 141" with scenarios {
  with_cues(bump, () => {
    process = start_command("platform.json show/cues.json {each("", "--table Bump")}")
    process.close_output()
    expect process.wait_for_exit(1m) == 141
  })
}
