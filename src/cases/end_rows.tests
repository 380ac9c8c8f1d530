// Cases about an effect's first and last rows: when they're on a tick, and when they get a note.
import server/scenarios { CommandResult, run_command, write_file }
import ./common { table_header, with_example_platform }

test "a jolt in a last row that's timed to six decimals fails" with scenarios {
  cues = `
    {"name": "Jolt", "effects": [{"file": "jolt.csv"}]}
    `
  expected = """
    FAIL Jolt: 18 findings in 5 ticks
      ticks  seconds      leg  fault                        peak  limit        peak at
      2-2    0.033-0.033    1  too long                 2586.870  2050 mm      0.033 s
      2-3    0.033-0.050    1  too fast                48184.985  500 mm/s     0.050 s
      2-4    0.033-0.067    1  accelerates too hard  5780684.484  6000 mm/s^2  0.050 s
      2-2    0.033-0.033    2  too long                 2586.871  2050 mm      0.033 s
      2-3    0.033-0.050    2  too fast                48184.944  500 mm/s     0.050 s
      2-4    0.033-0.067    2  accelerates too hard  5780679.561  6000 mm/s^2  0.050 s
      2-2    0.033-0.033    3  too long                 2586.917  2050 mm      0.033 s
      2-3    0.033-0.050    3  too fast                48183.700  500 mm/s     0.050 s
      2-4    0.033-0.067    3  accelerates too hard  5780530.421  6000 mm/s^2  0.050 s
      2-2    0.033-0.033    4  too long                 2586.917  2050 mm      0.033 s
      2-3    0.033-0.050    4  too fast                48183.700  500 mm/s     0.050 s
      2-4    0.033-0.067    4  accelerates too hard  5780530.421  6000 mm/s^2  0.050 s
      2-2    0.033-0.033    5  too long                 2586.871  2050 mm      0.033 s
      2-3    0.033-0.050    5  too fast                48184.944  500 mm/s     0.050 s
      2-4    0.033-0.067    5  accelerates too hard  5780679.561  6000 mm/s^2  0.050 s
      2-2    0.033-0.033    6  too long                 2586.870  2050 mm      0.033 s
      2-3    0.033-0.050    6  too fast                48184.985  500 mm/s     0.050 s
      2-4    0.033-0.067    6  accelerates too hard  5780684.484  6000 mm/s^2  0.050 s
      Note: effect 1 (jolt.csv) ends away from neutral, so it jumps at 0.033 s.
      Worst leg: 1, at 96344.7% of its acceleration limit (5780684.484 mm/s^2 at 0.050 s).
      No lower strength passes, down to 1%.

    0 of 1 cue passed.

    """
  with_example_platform(60, cues, () => {
    write_file("jolt.csv", "time_s,heave_mm\n0,0\n0.016667,0.5\n0.033333,900\n")
    expect run_command("platform.json cues.json")
      == CommandResult { exit_code: 1, stdout: expected }
  })
}

test "the table has a first and a last row that are timed to six decimals" with scenarios {
  cues = `
    {"name": "Step", "effects": [{"file": "step.csv"}]}
    `
  expected = """
    {table_header}
    0,0.000000,1783.787,0.000,0.000,1783.789,0.000,0.000,1783.855,0.000,0.000,1783.855,0.000,0.000,1783.789,0.000,0.000,1783.787,0.000,0.000
    1,0.016667,1784.207,25.228,1513.708,1784.209,25.228,1513.706,1784.276,25.227,1513.649,1784.276,25.227,1513.649,1784.209,25.228,1513.706,1784.207,25.228,1513.708
    2,0.033333,1784.207,0.000,-1513.708,1784.209,0.000,-1513.706,1784.276,0.000,-1513.649,1784.276,0.000,-1513.649,1784.209,0.000,-1513.706,1784.207,0.000,-1513.708
    3,0.050000,1783.787,-25.228,-1513.708,1783.789,-25.228,-1513.706,1783.855,-25.227,-1513.649,1783.855,-25.227,-1513.649,1783.789,-25.228,-1513.706,1783.787,-25.228,-1513.708
    4,0.066667,1783.787,0.000,1513.708,1783.789,0.000,1513.706,1783.855,0.000,1513.649,1783.855,0.000,1513.649,1783.789,0.000,1513.706,1783.787,0.000,1513.708

    """
  with_example_platform(60, cues, () => {
    write_file("step.csv", "time_s,heave_mm\n0.016667,0.5\n0.033333,0.5\n")
    expect run_command("platform.json cues.json --table Step") == CommandResult { stdout: expected }
  })
}

test "the table has a neutral first and last row that are timed to five decimals" with scenarios {
  cues = `
    {"name": "Jolt", "effects": [{"file": "five.csv"}]}
    `
  expected = """
    {table_header}
    0,0.000000,1783.787,0.000,0.000,1783.789,0.000,0.000,1783.855,0.000,0.000,1783.855,0.000,0.000,1783.789,0.000,0.000,1783.787,0.000,0.000
    1,0.016667,1783.787,0.000,0.000,1783.789,0.000,0.000,1783.855,0.000,0.000,1783.855,0.000,0.000,1783.789,0.000,0.000,1783.787,0.000,0.000
    2,0.033333,1783.787,0.000,0.000,1783.789,0.000,0.000,1783.855,0.000,0.000,1783.855,0.000,0.000,1783.789,0.000,0.000,1783.787,0.000,0.000
    3,0.050000,1783.787,0.000,0.000,1783.789,0.000,0.000,1783.855,0.000,0.000,1783.855,0.000,0.000,1783.789,0.000,0.000,1783.787,0.000,0.000
    4,0.066667,1783.787,0.000,0.000,1783.789,0.000,0.000,1783.855,0.000,0.000,1783.855,0.000,0.000,1783.789,0.000,0.000,1783.787,0.000,0.000
    5,0.083333,1783.787,0.000,0.000,1783.789,0.000,0.000,1783.855,0.000,0.000,1783.855,0.000,0.000,1783.789,0.000,0.000,1783.787,0.000,0.000

    """
  with_example_platform(60, cues, () => {
    write_file("five.csv", "time_s,heave_mm\n0.03333,0\n0.04167,900\n0.05,0\n")
    expect run_command("platform.json cues.json --table Jolt") == CommandResult { stdout: expected }
  })
}

test "a last row that's near a tick makes the cue a tick longer" with scenarios {
  cues = `
    {"name": "Near", "effects": [{"file": "near.csv"}]},
    {"name": "Far", "effects": [{"file": "far.csv"}]}
    `
  expected = """
    PASS Near: 5 ticks
      Worst leg: 1, at 10.1% of its acceleration limit (605.447 mm/s^2 at 0.033 s).

    PASS Far: 4 ticks
      Worst leg: 1, at 10.1% of its acceleration limit (605.447 mm/s^2 at 0.033 s).

    2 of 2 cues passed.

    """
  with_example_platform(60, cues, () => {
    write_file("near.csv", "time_s,heave_mm\n0,0\n0.016667,0.1\n0.03332,0\n")
    write_file("far.csv", "time_s,heave_mm\n0,0\n0.016667,0.1\n0.03331,0\n")
    expect run_command("platform.json cues.json") == CommandResult { stdout: expected }
  })
}

test "a file that was cut short gets a note, even if its cue passes" with scenarios {
  cues = `
    {"name": "Cut short", "effects": [{"file": "cut.csv", "start_s": 0.5}]},
    {"name": "Back at neutral", "effects": [{"file": "dust.csv"}]}
    `
  expected = """
    PASS Cut short: 78 ticks
      Note: effect 1 (cut.csv) ends away from neutral, so it jumps at 1.500 s.
      Worst leg: 1, at 71.5% of its acceleration limit (4289.482 mm/s^2 at 1.520 s).

    PASS Back at neutral: 103 ticks
      Worst leg: 1, at 2.8% of its acceleration limit (168.230 mm/s^2 at 1.020 s).

    2 of 2 cues passed.

    """
  with_example_platform(50, cues, () => {
    write_file("cut.csv", "time_s,heave_mm\n0,0\n1,2\n")
    write_file("dust.csv", "time_s,heave_mm\n0,0\n1,2\n2,0.0004\n")
    expect run_command("platform.json cues.json") == CommandResult { stdout: expected }
  })
}

test "a last row that would hide a jolt is refused" with scenarios {
  with_example_platform(50, `{"name": "Hidden", "effects": [{"file": "hidden.csv"}]}`, () => {
    write_file("hidden.csv", "time_s,heave_mm\n0,0\n0.98,0\n1,900\n1.00001,0.5\n")
    result = run_command("platform.json cues.json")
    expect result.exit_code == 2 and result.stdout == ""
    expect result.stderr.contains("hidden.csv: the last row is away from neutral")
  })
}
