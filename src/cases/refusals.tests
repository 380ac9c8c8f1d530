// Cases with a mistake in a file, in which nothing is checked.
import server/scenarios { run_command, write_file }
import ../fixtures { upright_platform_json }
import ./common { bump_csv, with_case, with_example_platform, with_upright_platform }

test "an effect can't move with one that has no window" with scenarios {
  cues = `
    {"name": "No window", "effects": [
      {"file": "up.csv"},
      {"file": "down.csv", "start_s": 0.2, "moves_with": 1}
    ]}
    `
  with_example_platform(10, cues, () => {
    write_file("up.csv", "time_s,heave_mm\n0,0\n0.2,50\n")
    write_file("down.csv", "time_s,heave_mm\n0,50\n0.2,0\n")
    result = run_command("platform.json cues.json")
    expect result.exit_code == 2 and result.stdout == "" and result.stderr.contains("moves_with")
  })
}

test "a cue with just over a million timings is refused" with scenarios {
  cues = `
    {"name": "Fine", "effects": [{"file": "bump.csv"}]},
    {"name": "Too many", "effects": [
      {"file": "bump.csv", "latest_start_s": 20},
      {"file": "bump.csv", "latest_start_s": 19.98}
    ]}
    `
  with_example_platform(50, cues, () => {
    write_file("bump.csv", bump_csv)
    result = run_command("platform.json cues.json")
    expect result.exit_code == 2 and result.stdout == "" and result.stderr.contains("timings")
  })
}

test "a start of a billion seconds is refused, and no cue is checked" with scenarios {
  cues = `
    {"name": "Fine", "effects": [{"file": "bump.csv"}]},
    {"name": "Far off", "effects": [{"file": "bump.csv", "start_s": 1000000000}]}
    `
  with_example_platform(50, cues, () => {
    write_file("bump.csv", "time_s,heave_mm\n0,0\n0.1,10\n0.2,0\n")
    result = run_command("platform.json cues.json")
    expect result.exit_code == 2 and result.stdout == ""
    expect result.stderr.contains("Far off") and result.stderr.contains("ticks")
  })
}

test "an effect that's timed in microseconds is refused, even for a table" with scenarios {
  cues = `
    {"name": "Microseconds", "effects": [{"file": "micro.csv"}]}
    `
  with_example_platform(50, cues, () => {
    write_file("micro.csv", "time_s,heave_mm\n0,0\n2000000,10\n4000000,0\n")
    result = run_command("platform.json cues.json --table Microseconds")
    expect result.exit_code == 2 and result.stdout == ""
    expect result.stderr.contains("Microseconds") and result.stderr.contains("ticks")
  })
}

test "a misspelled column is refused, and no cue is checked" with scenarios {
  cues = `
    {"name": "Fine", "effects": [{"file": "bump.csv"}]},
    {"name": "Typo", "effects": [{"file": "typo.csv"}]}
    `
  with_upright_platform(cues, () => {
    write_file("bump.csv", "time_s,heave_mm\n0,0\n0.1,5\n0.2,0\n")
    write_file("typo.csv", "time_s,heav_mm\n0,0\n1,900\n2,0\n")
    result = run_command("platform.json cues.json")
    expect result.exit_code == 2 and result.stdout == "" and result.stderr.contains("heav_mm")
  })
}

test "a leg that's at its own limit at neutral is refused" with scenarios {
  platform = upright_platform_json.replace(
    `[-400, -300, 0]}`,
    `[-400, -300, 0], "limits": {"max_length_mm": 1000}}`,
  )
  cues = `
    {"name": "Fine", "effects": [{"file": "bump.csv"}]}
    `
  with_case(platform, cues, () => {
    write_file("bump.csv", "time_s,heave_mm\n0,0\n0.1,5\n0.2,0\n")
    result = run_command("platform.json cues.json")
    expect result.exit_code == 2 and result.stdout == "" and result.stderr.contains("leg 4")
  })
}
