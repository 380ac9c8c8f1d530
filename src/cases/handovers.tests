// Cases in which one effect carries on from another.
import server/scenarios { CommandResult, run_command, write_file }
import ./common { table_header, with_example_platform, with_upright_platform }

test "a safe climb passes when it's cut into two files" with scenarios {
  cues = `
    {"name": "Climb", "effects": [{"file": "up.csv"}, {"file": "down.csv", "start_s": 8}]}
    `
  expected = """
    PASS Climb: 1003 ticks
      Worst leg: 3, at 96.9% of its inward travel (1508.938 mm at 8.000 s).

    1 of 1 cue passed.

    """
  with_example_platform(50, cues, () => {
    write_file("up.csv", "time_s,surge_mm,pitch_deg\n0,0,0\n8,100,-18\n")
    write_file("down.csv", "time_s,surge_mm,pitch_deg\n0,100,-18\n4,100,-18\n12,0,0\n")
    expect run_command("platform.json cues.json") == CommandResult { stdout: expected }
  })
}

test "three files in any order fail just as one would, on ticks or between them" with scenarios {
  cues = `
    {"name": "On ticks", "effects": [
      {"file": "down.csv", "start_s": 12},
      {"file": "up.csv"},
      {"file": "hold.csv", "start_s": 8}
    ]},
    {"name": "Between ticks", "effects": [
      {"file": "up.csv", "start_s": 0.01},
      {"file": "hold.csv", "start_s": 8.01},
      {"file": "down.csv", "start_s": 12.01}
    ]}
    `
  expected = """
    FAIL On ticks: 2 findings in 1003 ticks
      ticks    seconds       leg  fault          peak  limit    peak at
      373-627  7.460-12.540    3  too short  1481.835  1500 mm  8.000 s
      373-627  7.460-12.540    4  too short  1481.835  1500 mm  8.000 s
      Worst leg: 3, at 106.4% of its inward travel (1481.835 mm at 8.000 s).
      Passes if the whole cue is turned down to 93%.

    FAIL Between ticks: 2 findings in 1003 ticks
      ticks    seconds       leg  fault          peak  limit    peak at
      374-627  7.480-12.540    3  too short  1481.835  1500 mm  8.020 s
      374-627  7.480-12.540    4  too short  1481.835  1500 mm  8.020 s
      Worst leg: 3, at 106.4% of its inward travel (1481.835 mm at 8.020 s).
      Passes if the whole cue is turned down to 93%.

    0 of 2 cues passed.

    """
  with_example_platform(50, cues, () => {
    write_file("up.csv", "time_s,surge_mm,pitch_deg\n0,0,0\n8,100,-20\n")
    write_file("down.csv", "time_s,surge_mm,pitch_deg\n0,100,-20\n8,0,0\n")
    write_file("hold.csv", "time_s,pitch_deg,heave_mm,surge_mm\n0,-20.0001,0,100\n4,-20,0,100\n")
    expect run_command("platform.json cues.json")
      == CommandResult { exit_code: 1, stdout: expected }
  })
}

test "at a handover the table has the later effect at its own strength, and any other"
    with scenarios {
  cues = `
    {"name": "Over a bump", "effects": [
      {"file": "up.csv"},
      {"file": "down.csv", "start_s": 0.2, "strength_percent": 50},
      {"file": "bump.csv", "start_s": 0.1}
    ]}
    `
  expected = """
    {table_header}
    0,0.000000,1783.787,0.000,0.000,1783.789,0.000,0.000,1783.855,0.000,0.000,1783.855,0.000,0.000,1783.789,0.000,0.000,1783.787,0.000,0.000
    1,0.100000,1792.204,84.172,841.725,1792.206,84.172,841.724,1792.272,84.169,841.692,1792.272,84.169,841.692,1792.206,84.172,841.724,1792.204,84.172,841.725
    2,0.200000,1796.418,42.147,-420.254,1796.421,42.147,-420.253,1796.487,42.145,-420.238,1796.487,42.145,-420.238,1796.421,42.147,-420.253,1796.418,42.147,-420.254
    3,0.300000,1787.993,-84.254,-1264.008,1787.995,-84.254,-1264.007,1788.062,-84.250,-1263.960,1788.062,-84.250,-1263.960,1787.995,-84.254,-1264.007,1787.993,-84.254,-1264.008
    4,0.400000,1783.787,-42.066,421.879,1783.789,-42.066,421.878,1783.855,-42.064,421.862,1783.855,-42.064,421.862,1783.789,-42.066,421.878,1783.787,-42.066,421.879
    5,0.500000,1783.787,0.000,420.659,1783.789,0.000,420.658,1783.855,0.000,420.642,1783.855,0.000,420.642,1783.789,0.000,420.658,1783.787,0.000,420.659
    6,0.600000,1783.787,0.000,0.000,1783.789,0.000,0.000,1783.855,0.000,0.000,1783.855,0.000,0.000,1783.789,0.000,0.000,1783.787,0.000,0.000

    """
  with_example_platform(10, cues, () => {
    write_file("up.csv", "time_s,heave_mm\n0,0\n0.2,20\n")
    write_file("down.csv", "time_s,heave_mm\n0,20\n0.2,0\n")
    write_file("bump.csv", "time_s,heave_mm\n0,0\n0.1,5\n0.2,0\n")
    expect run_command("platform.json cues.json --table 'Over a bump'")
      == CommandResult { stdout: expected }
  })
}

test "only a handover at one strength goes without notes" with scenarios {
  cues = `
    {"name": "Same strength", "effects": [
      {"file": "up.csv"},
      {"file": "down.csv", "start_s": 0.2}
    ]},
    {"name": "Weaker", "effects": [
      {"file": "up.csv"},
      {"file": "down.csv", "start_s": 0.2, "strength_percent": 50}
    ]},
    {"name": "Another pose", "effects": [
      {"file": "up.csv"},
      {"file": "other.csv", "start_s": 0.2}
    ]},
    {"name": "Overlap", "effects": [{"file": "up.csv"}, {"file": "down.csv", "start_s": 0.1}]}
    `
  expected = """
    PASS Same strength: 7 ticks
      Worst leg: 1, at 28.1% of its acceleration limit (1686.687 mm/s^2 at 0.300 s).

    PASS Weaker: 7 ticks
      Note: effect 1 (up.csv) ends away from neutral, so it jumps at 0.200 s.
      Note: effect 2 (down.csv) begins away from neutral, so it jumps at 0.200 s.
      Worst leg: 1, at 16.8% of its speed limit (84.172 mm/s at 0.100 s).

    PASS Another pose: 7 ticks
      Note: effect 1 (up.csv) ends away from neutral, so it jumps at 0.200 s.
      Note: effect 2 (other.csv) begins away from neutral, so it jumps at 0.200 s.
      Worst leg: 1, at 63.3% of its acceleration limit (3797.634 mm/s^2 at 0.300 s).

    PASS Overlap: 6 ticks
      Note: effect 1 (up.csv) ends away from neutral, so it jumps at 0.200 s.
      Note: effect 2 (down.csv) begins away from neutral, so it jumps at 0.100 s.
      Worst leg: 1, at 50.6% of its speed limit (253.001 mm/s at 0.100 s).

    4 of 4 cues passed.

    """
  with_example_platform(10, cues, () => {
    write_file("up.csv", "time_s,heave_mm\n0,0\n0.2,20\n")
    write_file("down.csv", "time_s,heave_mm\n0,20\n0.2,0\n")
    write_file("other.csv", "time_s,heave_mm\n0,10\n0.2,0\n")
    expect run_command("platform.json cues.json") == CommandResult { stdout: expected }
  })
}

test "one effect can hand over to two, and a crowded last row at neutral hides nothing"
    with scenarios {
  cues = `
    {"name": "Crowded", "effects": [{"file": "crowded.csv"}]},
    {"name": "One to two", "effects": [
      {"file": "up.csv"},
      {"file": "down.csv", "start_s": 0.2},
      {"file": "down.csv", "start_s": 0.2}
    ]}
    `
  expected = """
    PASS Crowded: 4 ticks
      Worst leg: 1, at 66.7% of its acceleration limit (1000.000 mm/s^2 at 0.200 s).

    PASS One to two: 9 ticks
      Worst leg: 1, at 53.3% of its acceleration limit (800.000 mm/s^2 at 0.300 s).

    2 of 2 cues passed.

    """
  with_upright_platform(cues, () => {
    write_file("crowded.csv", "time_s,heave_mm\n0,0\n0.1,5\n0.10005,0\n")
    write_file("up.csv", "time_s,heave_mm\n0,0\n0.2,4\n")
    write_file("down.csv", "time_s,heave_mm\n0,4\n0.4,0\n")
    expect run_command("platform.json cues.json") == CommandResult { stdout: expected }
  })
}
