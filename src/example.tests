// Runs the real main on the example's platform, with cases whose output the owner gave.
import math { pi }
import server/scenarios { CommandResult, run_command, write_file }
import ./machine { with_platform, write_sheet }

const platform_json: [u8] = embed "../example/platform.json"
const turbulence_csv: [u8] = embed "../example/effects/turbulence.csv"
const touchdown_csv: [u8] = embed "../example/effects/touchdown.csv"

const bump_csv = "time_s,heave_mm\n0,0\n0.1,20\n0.2,40\n0.3,20\n0.4,0\n"
const swell_csv = "time_s,heave_mm\n0,0\n0.2,0\n0.4,70\n0.6,70\n0.8,0\n1,0\n1.2,-80\n1.6,0\n"

const table_header = "tick,time_s"
  + ",leg1_length_mm,leg1_speed_mm_s,leg1_acceleration_mm_s2"
  + ",leg2_length_mm,leg2_speed_mm_s,leg2_acceleration_mm_s2"
  + ",leg3_length_mm,leg3_speed_mm_s,leg3_acceleration_mm_s2"
  + ",leg4_length_mm,leg4_speed_mm_s,leg4_acceleration_mm_s2"
  + ",leg5_length_mm,leg5_speed_mm_s,leg5_acceleration_mm_s2"
  + ",leg6_length_mm,leg6_speed_mm_s,leg6_acceleration_mm_s2"

fn with_example(tick_hz: Int, cues: Str, scene: fn()) {
  with_platform(platform_json.replace(`"tick_hz": 50`, "\"tick_hz\": {tick_hz}"), () => {
    write_sheet("cues.json", cues)
    scene()
  })
}

test "a jolt in a last row that's timed to six decimals fails" with scenarios {
  cues = `
    {"name": "Jolt", "effects": [{"file": "jolt.csv"}]}
    `
  expected = """
    FAIL Jolt: 18 findings in 5 ticks
      ticks  seconds      leg  fault                        peak  limit        peak at
      2-2    0.033-0.033    1  too long                 2586.870  2050 mm      0.033 s
      2-3    0.033-0.050    1  too fast                48184.985  500 mm/s     0.050 s
      2-4    0.033-0.067    1  accelerates too hard  5780684.484  6000 mm/s^2  0.050 s
      2-2    0.033-0.033    2  too long                 2586.871  2050 mm      0.033 s
      2-3    0.033-0.050    2  too fast                48184.944  500 mm/s     0.050 s
      2-4    0.033-0.067    2  accelerates too hard  5780679.561  6000 mm/s^2  0.050 s
      2-2    0.033-0.033    3  too long                 2586.917  2050 mm      0.033 s
      2-3    0.033-0.050    3  too fast                48183.700  500 mm/s     0.050 s
      2-4    0.033-0.067    3  accelerates too hard  5780530.421  6000 mm/s^2  0.050 s
      2-2    0.033-0.033    4  too long                 2586.917  2050 mm      0.033 s
      2-3    0.033-0.050    4  too fast                48183.700  500 mm/s     0.050 s
      2-4    0.033-0.067    4  accelerates too hard  5780530.421  6000 mm/s^2  0.050 s
      2-2    0.033-0.033    5  too long                 2586.871  2050 mm      0.033 s
      2-3    0.033-0.050    5  too fast                48184.944  500 mm/s     0.050 s
      2-4    0.033-0.067    5  accelerates too hard  5780679.561  6000 mm/s^2  0.050 s
      2-2    0.033-0.033    6  too long                 2586.870  2050 mm      0.033 s
      2-3    0.033-0.050    6  too fast                48184.985  500 mm/s     0.050 s
      2-4    0.033-0.067    6  accelerates too hard  5780684.484  6000 mm/s^2  0.050 s
      Note: effect 1 (jolt.csv) ends away from neutral, so it jumps at 0.033 s.
      Worst leg: 1, at 96344.7% of its acceleration limit (5780684.484 mm/s^2 at 0.050 s).
      No lower strength passes, down to 1%.

    0 of 1 cue passed.

    """
  with_example(60, cues, () => {
    write_file("jolt.csv", "time_s,heave_mm\n0,0\n0.016667,0.5\n0.033333,900\n")
    expect run_command("platform.json cues.json")
      == CommandResult { exit_code: 1, stdout: expected }
  })
}

test "the table has a first and a last row that are timed to six decimals" with scenarios {
  cues = `
    {"name": "Step", "effects": [{"file": "step.csv"}]}
    `
  expected = """
    {table_header}
    0,0.000000,1783.787,0.000,0.000,1783.789,0.000,0.000,1783.855,0.000,0.000,1783.855,0.000,0.000,1783.789,0.000,0.000,1783.787,0.000,0.000
    1,0.016667,1784.207,25.228,1513.708,1784.209,25.228,1513.706,1784.276,25.227,1513.649,1784.276,25.227,1513.649,1784.209,25.228,1513.706,1784.207,25.228,1513.708
    2,0.033333,1784.207,0.000,-1513.708,1784.209,0.000,-1513.706,1784.276,0.000,-1513.649,1784.276,0.000,-1513.649,1784.209,0.000,-1513.706,1784.207,0.000,-1513.708
    3,0.050000,1783.787,-25.228,-1513.708,1783.789,-25.228,-1513.706,1783.855,-25.227,-1513.649,1783.855,-25.227,-1513.649,1783.789,-25.228,-1513.706,1783.787,-25.228,-1513.708
    4,0.066667,1783.787,0.000,1513.708,1783.789,0.000,1513.706,1783.855,0.000,1513.649,1783.855,0.000,1513.649,1783.789,0.000,1513.706,1783.787,0.000,1513.708

    """
  with_example(60, cues, () => {
    write_file("step.csv", "time_s,heave_mm\n0.016667,0.5\n0.033333,0.5\n")
    expect run_command("platform.json cues.json --table Step") == CommandResult { stdout: expected }
  })
}

test "a last row that's near a tick makes the cue a tick longer" with scenarios {
  cues = `
    {"name": "Near", "effects": [{"file": "near.csv"}]},
    {"name": "Far", "effects": [{"file": "far.csv"}]}
    `
  expected = """
    PASS Near: 5 ticks
      Worst leg: 1, at 10.1% of its acceleration limit (605.447 mm/s^2 at 0.033 s).

    PASS Far: 4 ticks
      Worst leg: 1, at 10.1% of its acceleration limit (605.447 mm/s^2 at 0.033 s).

    2 of 2 cues passed.

    """
  with_example(60, cues, () => {
    write_file("near.csv", "time_s,heave_mm\n0,0\n0.016667,0.1\n0.03332,0\n")
    write_file("far.csv", "time_s,heave_mm\n0,0\n0.016667,0.1\n0.03331,0\n")
    expect run_command("platform.json cues.json") == CommandResult { stdout: expected }
  })
}

test "a file that was cut short gets a note, even if its cue passes" with scenarios {
  cues = `
    {"name": "Cut short", "effects": [{"file": "cut.csv", "start_s": 0.5}]},
    {"name": "Back at neutral", "effects": [{"file": "dust.csv"}]}
    `
  expected = """
    PASS Cut short: 78 ticks
      Note: effect 1 (cut.csv) ends away from neutral, so it jumps at 1.500 s.
      Worst leg: 1, at 71.5% of its acceleration limit (4289.482 mm/s^2 at 1.520 s).

    PASS Back at neutral: 103 ticks
      Worst leg: 1, at 2.8% of its acceleration limit (168.230 mm/s^2 at 1.020 s).

    2 of 2 cues passed.

    """
  with_example(50, cues, () => {
    write_file("cut.csv", "time_s,heave_mm\n0,0\n1,2\n")
    write_file("dust.csv", "time_s,heave_mm\n0,0\n1,2\n2,0.0004\n")
    expect run_command("platform.json cues.json") == CommandResult { stdout: expected }
  })
}

test "a safe climb passes when it's cut into two files" with scenarios {
  cues = `
    {"name": "Climb", "effects": [{"file": "up.csv"}, {"file": "down.csv", "start_s": 8}]}
    `
  expected = """
    PASS Climb: 1003 ticks
      Worst leg: 3, at 96.9% of its inward travel (1508.938 mm at 8.000 s).

    1 of 1 cue passed.

    """
  with_example(50, cues, () => {
    write_file("up.csv", "time_s,surge_mm,pitch_deg\n0,0,0\n8,100,-18\n")
    write_file("down.csv", "time_s,surge_mm,pitch_deg\n0,100,-18\n4,100,-18\n12,0,0\n")
    expect run_command("platform.json cues.json") == CommandResult { stdout: expected }
  })
}

test "three files in any order fail just as one would, on ticks or between them" with scenarios {
  cues = `
    {"name": "On ticks", "effects": [
      {"file": "down.csv", "start_s": 12},
      {"file": "up.csv"},
      {"file": "hold.csv", "start_s": 8}
    ]},
    {"name": "Between ticks", "effects": [
      {"file": "up.csv", "start_s": 0.01},
      {"file": "hold.csv", "start_s": 8.01},
      {"file": "down.csv", "start_s": 12.01}
    ]}
    `
  expected = """
    FAIL On ticks: 2 findings in 1003 ticks
      ticks    seconds       leg  fault          peak  limit    peak at
      373-627  7.460-12.540    3  too short  1481.835  1500 mm  8.000 s
      373-627  7.460-12.540    4  too short  1481.835  1500 mm  8.000 s
      Worst leg: 3, at 106.4% of its inward travel (1481.835 mm at 8.000 s).
      Passes if the whole cue is turned down to 93%.

    FAIL Between ticks: 2 findings in 1003 ticks
      ticks    seconds       leg  fault          peak  limit    peak at
      374-627  7.480-12.540    3  too short  1481.835  1500 mm  8.020 s
      374-627  7.480-12.540    4  too short  1481.835  1500 mm  8.020 s
      Worst leg: 3, at 106.4% of its inward travel (1481.835 mm at 8.020 s).
      Passes if the whole cue is turned down to 93%.

    0 of 2 cues passed.

    """
  with_example(50, cues, () => {
    write_file("up.csv", "time_s,surge_mm,pitch_deg\n0,0,0\n8,100,-20\n")
    write_file("down.csv", "time_s,surge_mm,pitch_deg\n0,100,-20\n8,0,0\n")
    write_file("hold.csv", "time_s,pitch_deg,heave_mm,surge_mm\n0,-20.0001,0,100\n4,-20,0,100\n")
    expect run_command("platform.json cues.json")
      == CommandResult { exit_code: 1, stdout: expected }
  })
}

test "at a handover the table has the later effect at its own strength, and any other"
    with scenarios {
  cues = `
    {"name": "Over a bump", "effects": [
      {"file": "up.csv"},
      {"file": "down.csv", "start_s": 0.2, "strength_percent": 50},
      {"file": "bump.csv", "start_s": 0.1}
    ]}
    `
  expected = """
    {table_header}
    0,0.000000,1783.787,0.000,0.000,1783.789,0.000,0.000,1783.855,0.000,0.000,1783.855,0.000,0.000,1783.789,0.000,0.000,1783.787,0.000,0.000
    1,0.100000,1792.204,84.172,841.725,1792.206,84.172,841.724,1792.272,84.169,841.692,1792.272,84.169,841.692,1792.206,84.172,841.724,1792.204,84.172,841.725
    2,0.200000,1796.418,42.147,-420.254,1796.421,42.147,-420.253,1796.487,42.145,-420.238,1796.487,42.145,-420.238,1796.421,42.147,-420.253,1796.418,42.147,-420.254
    3,0.300000,1787.993,-84.254,-1264.008,1787.995,-84.254,-1264.007,1788.062,-84.250,-1263.960,1788.062,-84.250,-1263.960,1787.995,-84.254,-1264.007,1787.993,-84.254,-1264.008
    4,0.400000,1783.787,-42.066,421.879,1783.789,-42.066,421.878,1783.855,-42.064,421.862,1783.855,-42.064,421.862,1783.789,-42.066,421.878,1783.787,-42.066,421.879
    5,0.500000,1783.787,0.000,420.659,1783.789,0.000,420.658,1783.855,0.000,420.642,1783.855,0.000,420.642,1783.789,0.000,420.658,1783.787,0.000,420.659
    6,0.600000,1783.787,0.000,0.000,1783.789,0.000,0.000,1783.855,0.000,0.000,1783.855,0.000,0.000,1783.789,0.000,0.000,1783.787,0.000,0.000

    """
  with_example(10, cues, () => {
    write_file("up.csv", "time_s,heave_mm\n0,0\n0.2,20\n")
    write_file("down.csv", "time_s,heave_mm\n0,20\n0.2,0\n")
    write_file("bump.csv", "time_s,heave_mm\n0,0\n0.1,5\n0.2,0\n")
    expect run_command("platform.json cues.json --table 'Over a bump'")
      == CommandResult { stdout: expected }
  })
}

test "only a handover at one strength goes without notes" with scenarios {
  cues = `
    {"name": "Same strength", "effects": [
      {"file": "up.csv"},
      {"file": "down.csv", "start_s": 0.2}
    ]},
    {"name": "Weaker", "effects": [
      {"file": "up.csv"},
      {"file": "down.csv", "start_s": 0.2, "strength_percent": 50}
    ]},
    {"name": "Another pose", "effects": [
      {"file": "up.csv"},
      {"file": "other.csv", "start_s": 0.2}
    ]},
    {"name": "Overlap", "effects": [{"file": "up.csv"}, {"file": "down.csv", "start_s": 0.1}]}
    `
  expected = """
    PASS Same strength: 7 ticks
      Worst leg: 1, at 28.1% of its acceleration limit (1686.687 mm/s^2 at 0.300 s).

    PASS Weaker: 7 ticks
      Note: effect 1 (up.csv) ends away from neutral, so it jumps at 0.200 s.
      Note: effect 2 (down.csv) begins away from neutral, so it jumps at 0.200 s.
      Worst leg: 1, at 16.8% of its speed limit (84.172 mm/s at 0.100 s).

    PASS Another pose: 7 ticks
      Note: effect 1 (up.csv) ends away from neutral, so it jumps at 0.200 s.
      Note: effect 2 (other.csv) begins away from neutral, so it jumps at 0.200 s.
      Worst leg: 1, at 63.3% of its acceleration limit (3797.634 mm/s^2 at 0.300 s).

    PASS Overlap: 6 ticks
      Note: effect 1 (up.csv) ends away from neutral, so it jumps at 0.200 s.
      Note: effect 2 (down.csv) begins away from neutral, so it jumps at 0.100 s.
      Worst leg: 1, at 50.6% of its speed limit (253.001 mm/s at 0.100 s).

    4 of 4 cues passed.

    """
  with_example(10, cues, () => {
    write_file("up.csv", "time_s,heave_mm\n0,0\n0.2,20\n")
    write_file("down.csv", "time_s,heave_mm\n0,20\n0.2,0\n")
    write_file("other.csv", "time_s,heave_mm\n0,10\n0.2,0\n")
    expect run_command("platform.json cues.json") == CommandResult { stdout: expected }
  })
}

test "a last row that would hide a jolt is refused" with scenarios {
  with_example(50, `{"name": "Hidden", "effects": [{"file": "hidden.csv"}]}`, () => {
    write_file("hidden.csv", "time_s,heave_mm\n0,0\n0.98,0\n1,900\n1.00001,0.5\n")
    result = run_command("platform.json cues.json")
    expect result.exit_code == 2 and result.stdout == ""
    expect result.stderr.contains("hidden.csv: the last row is away from neutral")
  })
}

test "a bump that passes at one start fails at six others" with scenarios {
  cues = `
    {"name": "One start", "effects": [{"file": "swell.csv"}, {"file": "bump.csv", "start_s": 0}]},
    {"name": "Any start", "effects": [
      {"file": "swell.csv"},
      {"file": "bump.csv", "latest_start_s": 1.6}
    ]}
    `
  expected = """
    PASS One start: 19 ticks
      Worst leg: 1, at 83.0% of its acceleration limit (4980.064 mm/s^2 at 1.300 s).

    FAIL Any start: 18 findings in 19 ticks
      Timings: 17 checked, 6 failed.
      Worst timing: effect 2 (bump.csv) starts at 0.800 s.
      ticks  seconds      leg  fault                     peak  limit        peak at
      11-11  1.100-1.100    1  too fast               505.502  500 mm/s     1.100 s
      11-11  1.100-1.100    1  accelerates too hard  6746.477  6000 mm/s^2  1.100 s
      11-11  1.100-1.100    2  too fast               505.502  500 mm/s     1.100 s
      11-11  1.100-1.100    2  accelerates too hard  6746.469  6000 mm/s^2  1.100 s
      11-11  1.100-1.100    3  too fast               505.483  500 mm/s     1.100 s
      11-11  1.100-1.100    3  accelerates too hard  6746.220  6000 mm/s^2  1.100 s
      11-11  1.100-1.100    4  too fast               505.483  500 mm/s     1.100 s
      11-11  1.100-1.100    4  accelerates too hard  6746.220  6000 mm/s^2  1.100 s
      11-11  1.100-1.100    5  too fast               505.502  500 mm/s     1.100 s
      11-11  1.100-1.100    5  accelerates too hard  6746.469  6000 mm/s^2  1.100 s
      11-11  1.100-1.100    6  too fast               505.502  500 mm/s     1.100 s
      11-11  1.100-1.100    6  accelerates too hard  6746.477  6000 mm/s^2  1.100 s
      13-13  1.300-1.300    1  accelerates too hard  6651.808  6000 mm/s^2  1.300 s
      13-13  1.300-1.300    2  accelerates too hard  6651.799  6000 mm/s^2  1.300 s
      13-13  1.300-1.300    3  accelerates too hard  6651.537  6000 mm/s^2  1.300 s
      13-13  1.300-1.300    4  accelerates too hard  6651.537  6000 mm/s^2  1.300 s
      13-13  1.300-1.300    5  accelerates too hard  6651.799  6000 mm/s^2  1.300 s
      13-13  1.300-1.300    6  accelerates too hard  6651.808  6000 mm/s^2  1.300 s
      Worst leg: 1, at 112.4% of its acceleration limit (6746.477 mm/s^2 at 1.100 s).
      Can fail if effect 2 (bump.csv) starts at 0.200-0.200 s.
      Can fail if effect 2 (bump.csv) starts at 0.400-0.400 s.
      Can fail if effect 2 (bump.csv) starts at 0.700-0.900 s.
      Can fail if effect 2 (bump.csv) starts at 1.200-1.200 s.
      Passes if the whole cue is turned down to 88%.
      Passes if only effect 1 (swell.csv) is turned down to 77%.
      Passes if only effect 2 (bump.csv) is turned down to 61%.

    1 of 2 cues passed.

    """
  with_example(10, cues, () => {
    write_file("swell.csv", swell_csv)
    write_file("bump.csv", bump_csv)
    expect run_command("platform.json cues.json")
      == CommandResult { exit_code: 1, stdout: expected }
  })
}

test "a window has whole ticks from its own start, and a tie goes to the earliest" with scenarios {
  cues = `
    {"name": "Alone", "effects": [{"file": "bump.csv", "start_s": 0.25, "latest_start_s": 0.6}]},
    {"name": "No room", "effects": [{"file": "bump.csv", "start_s": 0.2, "latest_start_s": 0.2}]},
    {"name": "Just reaches", "effects": [
      {"file": "swell.csv"},
      {"file": "bump.csv", "start_s": 1.2, "latest_start_s": 1.49995, "strength_percent": 40}
    ]},
    {"name": "Just short", "effects": [
      {"file": "swell.csv"},
      {"file": "bump.csv", "start_s": 1.2, "latest_start_s": 1.4998, "strength_percent": 40}
    ]}
    `
  expected = """
    PASS Alone: 9 ticks
      Timings: 4 checked, 0 failed.
      Worst timing: effect 1 (bump.csv) starts at 0.250 s.
      Warning: effect 1 (bump.csv) goes further between ticks than was checked, first at 0.450 s.
      Warning: effect 1 (bump.csv) has a window that begins between ticks, so no start on a tick was checked.
      Worst leg: 1, at 33.8% of its speed limit (168.828 mm/s at 0.400 s).

    PASS No room: 9 ticks
      Timings: 1 checked, 0 failed.
      Worst timing: effect 1 (bump.csv) starts at 0.200 s.
      Worst leg: 1, at 56.4% of its acceleration limit (3382.908 mm/s^2 at 0.500 s).

    PASS Just reaches: 19 ticks
      Timings: 4 checked, 0 failed.
      Worst timing: effect 2 (bump.csv) starts at 1.200 s.
      Worst leg: 1, at 94.1% of its acceleration limit (5645.134 mm/s^2 at 1.300 s).

    PASS Just short: 19 ticks
      Timings: 3 checked, 0 failed.
      Worst timing: effect 2 (bump.csv) starts at 1.200 s.
      Worst leg: 1, at 94.1% of its acceleration limit (5645.134 mm/s^2 at 1.300 s).

    4 of 4 cues passed.

    """
  with_example(10, cues, () => {
    write_file("swell.csv", swell_csv)
    write_file("bump.csv", bump_csv)
    expect run_command("platform.json cues.json") == CommandResult { stdout: expected }
  })
}

test "two windows are checked in every combination" with scenarios {
  cues = `
    {"name": "Two windows", "effects": [
      {"file": "bump.csv", "start_s": 0.4},
      {"file": "rise.csv", "latest_start_s": 0.4, "strength_percent": 80},
      {"file": "tilt.csv", "start_s": 0.5, "latest_start_s": 0.9}
    ]}
    `
  expected = """
    FAIL Two windows: 5 findings in 11 ticks
      Timings: 25 checked, 5 failed.
      Worst timing: effect 2 (rise.csv) starts at 0.400 s.
      Worst timing: effect 3 (tilt.csv) starts at 0.500 s.
      ticks  seconds      leg  fault                     peak  limit        peak at
      6-6    0.600-0.600    5  accelerates too hard  6396.106  6000 mm/s^2  0.600 s
      6-6    0.600-0.600    6  accelerates too hard  6067.734  6000 mm/s^2  0.600 s
      7-7    0.700-0.700    1  accelerates too hard  6382.109  6000 mm/s^2  0.700 s
      7-7    0.700-0.700    2  too fast               506.739  500 mm/s     0.700 s
      7-7    0.700-0.700    2  accelerates too hard  7085.695  6000 mm/s^2  0.700 s
      Worst leg: 2, at 118.1% of its acceleration limit (7085.695 mm/s^2 at 0.700 s).
      Can fail if effect 2 (rise.csv) starts at 0.000-0.200 s.
      Can fail if effect 2 (rise.csv) starts at 0.400-0.400 s.
      Can fail if effect 3 (tilt.csv) starts at 0.500-0.600 s.
      Passes if the whole cue is turned down to 84%.
      Passes if only effect 3 (tilt.csv) is turned down to 70%.

    0 of 1 cue passed.

    """
  with_example(10, cues, () => {
    write_file("rise.csv", "time_s,heave_mm\n0,0\n0.1,45\n0.3,0\n")
    write_file("tilt.csv", "time_s,roll_deg\n0,0\n0.1,1.2\n0.2,0\n")
    write_file("bump.csv", bump_csv)
    expect run_command("platform.json cues.json")
      == CommandResult { exit_code: 1, stdout: expected }
  })
}

test "a handover holds if its files move together, and breaks if they don't" with scenarios {
  cues = `
    {"name": "Together", "effects": [
      {"file": "down.csv", "start_s": 0.2, "moves_with": 2},
      {"file": "up.csv", "latest_start_s": 0.3}
    ]},
    {"name": "Apart", "effects": [
      {"file": "up.csv"},
      {"file": "down.csv", "start_s": 0.2, "latest_start_s": 0.4}
    ]}
    `
  expected = """
    PASS Together: 7 ticks
      Timings: 4 checked, 0 failed.
      Worst timing: effect 2 (up.csv) starts at 0.000 s.
      Worst leg: 1, at 70.6% of its acceleration limit (4234.496 mm/s^2 at 0.300 s).

    FAIL Apart: 6 findings in 9 ticks
      Timings: 3 checked, 1 failed.
      Worst timing: effect 2 (down.csv) starts at 0.400 s.
      ticks  seconds      leg  fault                     peak  limit        peak at
      3-5    0.300-0.500    1  accelerates too hard  8449.177  6000 mm/s^2  0.400 s
      3-5    0.300-0.500    2  accelerates too hard  8449.167  6000 mm/s^2  0.400 s
      3-5    0.300-0.500    3  accelerates too hard  8448.858  6000 mm/s^2  0.400 s
      3-5    0.300-0.500    4  accelerates too hard  8448.858  6000 mm/s^2  0.400 s
      3-5    0.300-0.500    5  accelerates too hard  8449.167  6000 mm/s^2  0.400 s
      3-5    0.300-0.500    6  accelerates too hard  8449.177  6000 mm/s^2  0.400 s
      Note: effect 1 (up.csv) ends away from neutral, so it jumps at 0.200 s.
      Note: effect 2 (down.csv) begins away from neutral, so it jumps at 0.400 s.
      Worst leg: 1, at 140.8% of its acceleration limit (8449.177 mm/s^2 at 0.400 s).
      Can fail if effect 2 (down.csv) starts at 0.400-0.400 s.
      Passes if the whole cue is turned down to 71%.

    1 of 2 cues passed.

    """
  with_example(10, cues, () => {
    write_file("up.csv", "time_s,heave_mm\n0,0\n0.2,50\n")
    write_file("down.csv", "time_s,heave_mm\n0,50\n0.2,0\n")
    expect run_command("platform.json cues.json")
      == CommandResult { exit_code: 1, stdout: expected }
  })
}

test "the table of a cue with a window is that of its worst timing" with scenarios {
  cues = `
    {"name": "Over a bump", "effects": [
      {"file": "bump.csv", "start_s": 0.2},
      {"file": "up.csv", "latest_start_s": 0.4},
      {"file": "down.csv", "start_s": 0.2, "moves_with": 2}
    ]}
    `
  expected = """
    {table_header}
    0,0.000000,1783.787,0.000,0.000,1783.789,0.000,0.000,1783.855,0.000,0.000,1783.855,0.000,0.000,1783.789,0.000,0.000,1783.787,0.000,0.000
    1,0.100000,1783.787,0.000,0.000,1783.789,0.000,0.000,1783.855,0.000,0.000,1783.855,0.000,0.000,1783.789,0.000,0.000,1783.787,0.000,0.000
    2,0.200000,1783.787,0.000,0.000,1783.789,0.000,0.000,1783.855,0.000,0.000,1783.855,0.000,0.000,1783.789,0.000,0.000,1783.787,0.000,0.000
    3,0.300000,1821.790,380.036,3800.363,1821.792,380.036,3800.358,1821.858,380.022,3800.219,1821.858,380.022,3800.219,1821.792,380.036,3800.358,1821.790,380.036,3800.363
    4,0.400000,1860.106,383.159,31.223,1860.108,383.158,31.223,1860.172,383.145,31.227,1860.172,383.145,31.227,1860.108,383.158,31.223,1860.106,383.159,31.223
    5,0.500000,1821.790,-383.159,-7663.171,1821.792,-383.158,-7663.162,1821.858,-383.145,-7662.893,1821.858,-383.145,-7662.893,1821.792,-383.158,-7663.162,1821.790,-383.159,-7663.171
    6,0.600000,1783.787,-380.036,31.223,1783.789,-380.036,31.223,1783.855,-380.022,31.227,1783.855,-380.022,31.227,1783.789,-380.036,31.223,1783.787,-380.036,31.223
    7,0.700000,1783.787,0.000,3800.363,1783.789,0.000,3800.358,1783.855,0.000,3800.219,1783.855,0.000,3800.219,1783.789,0.000,3800.358,1783.787,0.000,3800.363
    8,0.800000,1783.787,0.000,0.000,1783.789,0.000,0.000,1783.855,0.000,0.000,1783.855,0.000,0.000,1783.789,0.000,0.000,1783.787,0.000,0.000

    """
  with_example(10, cues, () => {
    write_file("up.csv", "time_s,heave_mm\n0,0\n0.2,50\n")
    write_file("down.csv", "time_s,heave_mm\n0,50\n0.2,0\n")
    write_file("bump.csv", bump_csv)
    expect run_command("platform.json cues.json --table 'Over a bump'")
      == CommandResult { stdout: expected }
  })
}

test "a cue with just over a million timings is refused" with scenarios {
  cues = `
    {"name": "Fine", "effects": [{"file": "bump.csv"}]},
    {"name": "Too many", "effects": [
      {"file": "bump.csv", "latest_start_s": 20},
      {"file": "bump.csv", "latest_start_s": 19.98}
    ]}
    `
  with_example(50, cues, () => {
    write_file("bump.csv", bump_csv)
    result = run_command("platform.json cues.json")
    expect result.exit_code == 2 and result.stdout == "" and result.stderr.contains("timings")
  })
}

test "an effect can't move with one that has no window" with scenarios {
  cues = `
    {"name": "No window", "effects": [
      {"file": "up.csv"},
      {"file": "down.csv", "start_s": 0.2, "moves_with": 1}
    ]}
    `
  with_example(10, cues, () => {
    write_file("up.csv", "time_s,heave_mm\n0,0\n0.2,50\n")
    write_file("down.csv", "time_s,heave_mm\n0,50\n0.2,0\n")
    result = run_command("platform.json cues.json")
    expect result.exit_code == 2 and result.stdout == "" and result.stderr.contains("moves_with")
  })
}

test "the example's landings are rounded down to steps of 5, with a window or without"
    with scenarios {
  cues = `
    {"name": "Touchdown", "effects": [{"file": "effects/touchdown.csv"}]},
    {"name": "Rough landing", "effects": [
      {"file": "effects/turbulence.csv"},
      {"file": "effects/touchdown.csv", "start_s": 1.9}
    ]},
    {"name": "Any landing", "effects": [
      {"file": "effects/turbulence.csv"},
      {"file": "effects/touchdown.csv", "latest_start_s": 4}
    ]}
    `
  expected = """
    PASS Touchdown: 63 ticks
      Worst leg: 1, at 72.0% of its speed limit (359.994 mm/s at 0.300 s).

    FAIL Rough landing: 4 findings in 203 ticks
      ticks    seconds      leg  fault        peak  limit     peak at
      107-115  2.140-2.300    5  too fast  552.362  500 mm/s  2.220 s
      109-114  2.180-2.280    6  too fast  525.568  500 mm/s  2.240 s
      113-117  2.260-2.340    1  too fast  522.927  500 mm/s  2.300 s
      134-137  2.680-2.740    5  too fast  515.951  500 mm/s  2.700 s
      Worst leg: 5, at 110.5% of its speed limit (552.362 mm/s at 2.220 s).
      Passes if the whole cue is turned down to 90%.
      Passes if only effect 1 (effects/turbulence.csv) is turned down to 75%.
      Passes if only effect 2 (effects/touchdown.csv) is turned down to 80%.

    FAIL Any landing: 2 findings in 203 ticks
      Timings: 201 checked, 72 failed.
      Worst timing: effect 2 (effects/touchdown.csv) starts at 1.180 s.
      ticks  seconds      leg  fault        peak  limit     peak at
      70-77  1.400-1.540    1  too fast  578.641  500 mm/s  1.480 s
      70-78  1.400-1.560    2  too fast  608.277  500 mm/s  1.480 s
      Worst leg: 2, at 121.7% of its speed limit (608.277 mm/s at 1.480 s).
      Can fail if effect 2 (effects/touchdown.csv) starts at 0.020-0.080 s.
      Can fail if effect 2 (effects/touchdown.csv) starts at 0.700-1.360 s.
      Can fail if effect 2 (effects/touchdown.csv) starts at 1.560-2.220 s.
      Passes if the whole cue is turned down to 80%.
      Passes if only effect 1 (effects/turbulence.csv) is turned down to 60%.
      Passes if only effect 2 (effects/touchdown.csv) is turned down to 65%.

    1 of 3 cues passed.

    """
  with_example(50, cues, () => {
    write_file("effects/turbulence.csv", turbulence_csv)
    write_file("effects/touchdown.csv", touchdown_csv)
    expect run_command("platform.json cues.json --step 5")
      == CommandResult { exit_code: 1, stdout: expected }
  })
}

test "strengths in the sheet needn't be on the steps" with scenarios {
  cues = `
    {"name": "Off the steps and passing", "strength_percent": 73, "effects": [
      {"file": "high.csv"}
    ]},
    {"name": "Off the steps and failing", "strength_percent": 74, "effects": [
      {"file": "high.csv"}
    ]},
    {"name": "With a bump", "effects": [
      {"file": "high.csv", "strength_percent": 67},
      {"file": "bump.csv", "start_s": 1.8, "strength_percent": 95}
    ]}
    `
  expected = """
    PASS Off the steps and passing: 43 ticks
      Worst leg: 3, at 99.4% of its outward travel (2048.400 mm at 2.000 s).

    FAIL Off the steps and failing: 6 findings in 43 ticks
      ticks  seconds      leg  fault         peak  limit    peak at
      20-20  2.000-2.000    1  too long  2052.046  2050 mm  2.000 s
      20-20  2.000-2.000    2  too long  2052.047  2050 mm  2.000 s
      20-20  2.000-2.000    3  too long  2052.106  2050 mm  2.000 s
      20-20  2.000-2.000    4  too long  2052.106  2050 mm  2.000 s
      20-20  2.000-2.000    5  too long  2052.047  2050 mm  2.000 s
      20-20  2.000-2.000    6  too long  2052.046  2050 mm  2.000 s
      Worst leg: 3, at 100.8% of its outward travel (2052.106 mm at 2.000 s).
      Passes if the whole cue is turned down to 70%.

    FAIL With a bump: 6 findings in 43 ticks
      ticks  seconds      leg  fault         peak  limit    peak at
      20-20  2.000-2.000    1  too long  2059.639  2050 mm  2.000 s
      20-20  2.000-2.000    2  too long  2059.640  2050 mm  2.000 s
      20-20  2.000-2.000    3  too long  2059.698  2050 mm  2.000 s
      20-20  2.000-2.000    4  too long  2059.698  2050 mm  2.000 s
      20-20  2.000-2.000    5  too long  2059.640  2050 mm  2.000 s
      20-20  2.000-2.000    6  too long  2059.639  2050 mm  2.000 s
      Worst leg: 3, at 103.6% of its outward travel (2059.698 mm at 2.000 s).
      Passes if the whole cue is turned down to 90%.
      Passes if only effect 1 (high.csv) is turned down to 60%.
      Passes if only effect 2 (bump.csv) is turned down to 60%.

    1 of 3 cues passed.

    """
  with_example(10, cues, () => {
    write_file("high.csv", "time_s,heave_mm\n0,0\n2,420\n4,0\n")
    write_file("bump.csv", bump_csv)
    expect run_command("platform.json cues.json --step 10")
      == CommandResult { exit_code: 1, stdout: expected }
  })
}

test "a step needn't divide 100" with scenarios {
  cues = `
    {"name": "Two jolts", "effects": [
      {"file": "small.csv", "start_s": 0.15, "strength_percent": 60},
      {"file": "small.csv", "latest_start_s": 0.25, "strength_percent": 50}
    ]}
    `
  expected = """
    FAIL Two jolts: 6 findings in 18 ticks
      Timings: 16 checked, 1 failed.
      Worst timing: effect 2 (small.csv) starts at 0.150 s.
      ticks  seconds      leg  fault                     peak  limit        peak at
      13-13  0.217-0.217    1  accelerates too hard  6663.559  6000 mm/s^2  0.217 s
      13-13  0.217-0.217    2  accelerates too hard  6663.550  6000 mm/s^2  0.217 s
      13-13  0.217-0.217    3  accelerates too hard  6663.302  6000 mm/s^2  0.217 s
      13-13  0.217-0.217    4  accelerates too hard  6663.302  6000 mm/s^2  0.217 s
      13-13  0.217-0.217    5  accelerates too hard  6663.550  6000 mm/s^2  0.217 s
      13-13  0.217-0.217    6  accelerates too hard  6663.559  6000 mm/s^2  0.217 s
      Worst leg: 1, at 111.1% of its acceleration limit (6663.559 mm/s^2 at 0.217 s).
      Can fail if effect 2 (small.csv) starts at 0.150-0.150 s.
      Passes if the whole cue is turned down to 84%.
      Passes if only effect 1 (small.csv) is turned down to 49%.
      Passes if only effect 2 (small.csv) is turned down to 35%.

    0 of 1 cue passed.

    """
  with_example(60, cues, () => {
    write_file("small.csv", "time_s,heave_mm\n0,0\n0.05,3\n0.1,0\n")
    expect run_command("platform.json cues.json --step 7")
      == CommandResult { exit_code: 1, stdout: expected }
  })
}

test "a suggestion that's rounded down to 0% is left out" with scenarios {
  cues = `
    {"name": "None left", "effects": [{"file": "huge.csv"}]},
    {"name": "Only the effect", "effects": [{"file": "huge.csv"}], "strength_percent": 10},
    {"name": "One left out", "effects": [
      {"file": "high.csv", "strength_percent": 71},
      {"file": "high.csv"}
    ]}
    `
  expected = """
    FAIL None left: 6 findings in 43 ticks
      ticks  seconds       leg  fault          peak  limit     peak at
      1-39   1.000-39.000    1  too long  10544.283  2050 mm  20.000 s
      1-39   1.000-39.000    2  too long  10544.283  2050 mm  20.000 s
      1-39   1.000-39.000    3  too long  10544.294  2050 mm  20.000 s
      1-39   1.000-39.000    4  too long  10544.294  2050 mm  20.000 s
      1-39   1.000-39.000    5  too long  10544.283  2050 mm  20.000 s
      1-39   1.000-39.000    6  too long  10544.283  2050 mm  20.000 s
      Worst leg: 3, at 3291.6% of its outward travel (10544.294 mm at 20.000 s).
      No lower strength passes, in steps of 5%.

    FAIL Only the effect: 6 findings in 43 ticks
      ticks  seconds       leg  fault         peak  limit     peak at
      7-33   7.000-33.000    1  too long  2586.870  2050 mm  20.000 s
      7-33   7.000-33.000    2  too long  2586.871  2050 mm  20.000 s
      7-33   7.000-33.000    3  too long  2586.917  2050 mm  20.000 s
      7-33   7.000-33.000    4  too long  2586.917  2050 mm  20.000 s
      7-33   7.000-33.000    5  too long  2586.871  2050 mm  20.000 s
      7-33   7.000-33.000    6  too long  2586.870  2050 mm  20.000 s
      Worst leg: 3, at 301.7% of its outward travel (2586.917 mm at 20.000 s).
      Passes if only effect 1 (huge.csv) is turned down to 30%.

    FAIL One left out: 6 findings in 7 ticks
      ticks  seconds      leg  fault         peak  limit    peak at
      1-3    1.000-3.000    1  too long  2419.154  2050 mm  2.000 s
      1-3    1.000-3.000    2  too long  2419.156  2050 mm  2.000 s
      1-3    1.000-3.000    3  too long  2419.205  2050 mm  2.000 s
      1-3    1.000-3.000    4  too long  2419.205  2050 mm  2.000 s
      1-3    1.000-3.000    5  too long  2419.156  2050 mm  2.000 s
      1-3    1.000-3.000    6  too long  2419.154  2050 mm  2.000 s
      Worst leg: 3, at 238.7% of its outward travel (2419.205 mm at 2.000 s).
      Passes if the whole cue is turned down to 40%.

    0 of 3 cues passed.

    """
  with_example(1, cues, () => {
    write_file("huge.csv", "time_s,heave_mm\n0,0\n20,9000\n40,0\n")
    write_file("high.csv", "time_s,heave_mm\n0,0\n2,420\n4,0\n")
    expect run_command("platform.json cues.json --step 5")
      == CommandResult { exit_code: 1, stdout: expected }
  })
}

test "a step of 1 words the report as no step does" with scenarios {
  cues = `
    {"name": "Huge", "effects": [{"file": "huge.csv"}]},
    {"name": "Vast", "effects": [{"file": "vast.csv"}]}
    `
  expected = """
    FAIL Huge: 6 findings in 43 ticks
      ticks  seconds       leg  fault          peak  limit     peak at
      1-39   1.000-39.000    1  too long  10544.283  2050 mm  20.000 s
      1-39   1.000-39.000    2  too long  10544.283  2050 mm  20.000 s
      1-39   1.000-39.000    3  too long  10544.294  2050 mm  20.000 s
      1-39   1.000-39.000    4  too long  10544.294  2050 mm  20.000 s
      1-39   1.000-39.000    5  too long  10544.283  2050 mm  20.000 s
      1-39   1.000-39.000    6  too long  10544.283  2050 mm  20.000 s
      Worst leg: 3, at 3291.6% of its outward travel (10544.294 mm at 20.000 s).
      Passes if the whole cue is turned down to 3%.

    FAIL Vast: 18 findings in 5 ticks
      ticks  seconds      leg  fault                       peak  limit        peak at
      1-1    1.000-1.000    1  too long               91505.092  2050 mm      1.000 s
      1-2    1.000-2.000    1  too fast               89721.306  500 mm/s     1.000 s
      1-3    1.000-3.000    1  accelerates too hard  179442.611  6000 mm/s^2  2.000 s
      1-1    1.000-1.000    2  too long               91505.092  2050 mm      1.000 s
      1-2    1.000-2.000    2  too fast               89721.303  500 mm/s     1.000 s
      1-3    1.000-3.000    2  accelerates too hard  179442.607  6000 mm/s^2  2.000 s
      1-1    1.000-1.000    3  too long               91505.094  2050 mm      1.000 s
      1-2    1.000-2.000    3  too fast               89721.238  500 mm/s     1.000 s
      1-3    1.000-3.000    3  accelerates too hard  179442.476  6000 mm/s^2  2.000 s
      1-1    1.000-1.000    4  too long               91505.094  2050 mm      1.000 s
      1-2    1.000-2.000    4  too fast               89721.238  500 mm/s     1.000 s
      1-3    1.000-3.000    4  accelerates too hard  179442.476  6000 mm/s^2  2.000 s
      1-1    1.000-1.000    5  too long               91505.092  2050 mm      1.000 s
      1-2    1.000-2.000    5  too fast               89721.303  500 mm/s     1.000 s
      1-3    1.000-3.000    5  accelerates too hard  179442.607  6000 mm/s^2  2.000 s
      1-1    1.000-1.000    6  too long               91505.092  2050 mm      1.000 s
      1-2    1.000-2.000    6  too fast               89721.306  500 mm/s     1.000 s
      1-3    1.000-3.000    6  accelerates too hard  179442.611  6000 mm/s^2  2.000 s
      Worst leg: 3, at 33711.4% of its outward travel (91505.094 mm at 1.000 s).
      No lower strength passes, down to 1%.

    0 of 2 cues passed.

    """
  with_example(1, cues, () => {
    write_file("huge.csv", "time_s,heave_mm\n0,0\n20,9000\n40,0\n")
    write_file("vast.csv", "time_s,heave_mm\n0,0\n1,90000\n2,0\n")
    expect run_command("platform.json cues.json --step 1")
      == CommandResult { exit_code: 1, stdout: expected }
  })
}

test "the table is printed as before with a step" with scenarios {
  cues = `
    {"name": "Any start", "effects": [
      {"file": "swell.csv"},
      {"file": "bump.csv", "latest_start_s": 0.4}
    ]}
    `
  expected = """
    {table_header}
    0,0.000000,1783.787,0.000,0.000,1783.789,0.000,0.000,1783.855,0.000,0.000,1783.855,0.000,0.000,1783.789,0.000,0.000,1783.787,0.000,0.000
    1,0.100000,1783.787,0.000,0.000,1783.789,0.000,0.000,1783.855,0.000,0.000,1783.855,0.000,0.000,1783.789,0.000,0.000,1783.787,0.000,0.000
    2,0.200000,1783.787,0.000,0.000,1783.789,0.000,0.000,1783.855,0.000,0.000,1783.855,0.000,0.000,1783.789,0.000,0.000,1783.787,0.000,0.000
    3,0.300000,1830.279,464.920,4649.197,1830.281,464.919,4649.191,1830.346,464.902,4649.022,1830.346,464.902,4649.022,1830.281,464.919,4649.191,1830.279,464.920,4649.197
    4,0.400000,1877.231,469.520,46.004,1877.233,469.520,46.004,1877.296,469.503,46.011,1877.296,469.503,46.011,1877.233,469.520,46.004,1877.231,469.520,46.004
    5,0.500000,1860.106,-171.245,-6407.650,1860.108,-171.245,-6407.643,1860.172,-171.239,-6407.422,1860.172,-171.239,-6407.422,1860.108,-171.245,-6407.643,1860.106,-171.245,-6407.650
    6,0.600000,1843.039,-170.666,5.792,1843.042,-170.666,5.792,1843.106,-170.660,5.793,1843.106,-170.660,5.793,1843.042,-170.666,5.792,1843.039,-170.666,5.792
    7,0.700000,1813.317,-297.222,-1265.564,1813.319,-297.222,-1265.562,1813.385,-297.211,-1265.516,1813.385,-297.211,-1265.516,1813.319,-297.222,-1265.562,1813.317,-297.222,-1265.564
    8,0.800000,1783.787,-295.307,19.151,1783.789,-295.307,19.151,1783.855,-295.296,19.154,1783.855,-295.296,19.154,1783.789,-295.307,19.151,1783.787,-295.307,19.151
    9,0.900000,1783.787,0.000,2953.070,1783.789,0.000,2953.067,1783.855,0.000,2952.958,1783.855,0.000,2952.958,1783.789,0.000,2953.067,1783.787,0.000,2953.070
    10,1.000000,1783.787,0.000,0.000,1783.789,0.000,0.000,1783.855,0.000,0.000,1783.855,0.000,0.000,1783.789,0.000,0.000,1783.787,0.000,0.000
    11,1.100000,1750.284,-335.024,-3350.244,1750.286,-335.024,-3350.240,1750.354,-335.011,-3350.112,1750.354,-335.011,-3350.112,1750.286,-335.024,-3350.240,1750.284,-335.024,-3350.244
    12,1.200000,1717.060,-332.243,27.816,1717.062,-332.242,27.817,1717.131,-332.229,27.820,1717.131,-332.229,27.820,1717.062,-332.242,27.817,1717.060,-332.243,27.816
    13,1.300000,1733.636,165.764,4980.064,1733.638,165.763,4980.058,1733.707,165.757,4979.860,1733.707,165.757,4979.860,1733.638,165.763,4980.058,1733.636,165.764,4980.064
    14,1.400000,1750.284,166.479,7.155,1750.286,166.479,7.155,1750.354,166.472,7.156,1750.354,166.472,7.156,1750.286,166.479,7.155,1750.284,166.479,7.155
    15,1.500000,1767.002,167.174,6.952,1767.004,167.174,6.952,1767.071,167.168,6.953,1767.071,167.168,6.953,1767.004,167.174,6.952,1767.002,167.174,6.952
    16,1.600000,1783.787,167.850,6.757,1783.789,167.850,6.757,1783.855,167.844,6.758,1783.855,167.844,6.758,1783.789,167.850,6.757,1783.787,167.850,6.757
    17,1.700000,1783.787,0.000,-1678.501,1783.789,0.000,-1678.499,1783.855,0.000,-1678.435,1783.855,0.000,-1678.435,1783.789,0.000,-1678.499,1783.787,0.000,-1678.501
    18,1.800000,1783.787,0.000,0.000,1783.789,0.000,0.000,1783.855,0.000,0.000,1783.855,0.000,0.000,1783.789,0.000,0.000,1783.787,0.000,0.000

    """
  with_example(10, cues, () => {
    write_file("swell.csv", swell_csv)
    write_file("bump.csv", bump_csv)
    expect run_command("platform.json cues.json --step 50 --table 'Any start'")
      == CommandResult { stdout: expected }
  })
}

test "a step of 0 or 51 is refused" with scenarios {
  with_example(10, `{"name": "Bump", "effects": [{"file": "bump.csv"}]}`, () => {
    write_file("bump.csv", bump_csv)
    result = run_command("platform.json cues.json --step {each(0, 51)}")
    expect result.exit_code == 2 and result.stdout == "" and result.stderr.contains("--step")
  })
}

// A sine wave that fades in and out over 0.2 s, with a row for each millisecond.
fn shake_csv(size_mm: F64, hz: F64) -> Text {
  var csv = "time_s,heave_mm\n"
  for row in 0..=200 {
    time = F64(row) / 1000.0
    height = size_mm * (2.0 * pi * hz * time).sin() * (pi * time / 0.2).sin().powi(2)
    csv.add("{time},{height.to_fixed(4)}\n")
  }

  csv
}

test "a spike or a fast shake between ticks is warned of, and a gentle swell isn't" with scenarios {
  cues = `
    {"name": "Spike", "effects": [{"file": "spike.csv", "start_s": 0.52}]},
    {"name": "Fast shake", "effects": [{"file": "fast.csv"}]},
    {"name": "Gentle", "effects": [{"file": "slow.csv"}]}
    `
  expected = """
    PASS Spike: 129 ticks
      Warning: effect 1 (spike.csv) goes further between ticks than was checked, first at 1.530 s.
      Worst leg: 1, at 7.3% of its acceleration limit (438.813 mm/s^2 at 1.560 s).

    FAIL Fast shake: 6 findings in 13 ticks
      ticks  seconds      leg  fault                     peak  limit        peak at
      7-7    0.140-0.140    1  accelerates too hard  6136.162  6000 mm/s^2  0.140 s
      7-7    0.140-0.140    2  accelerates too hard  6136.154  6000 mm/s^2  0.140 s
      7-7    0.140-0.140    3  accelerates too hard  6135.922  6000 mm/s^2  0.140 s
      7-7    0.140-0.140    4  accelerates too hard  6135.922  6000 mm/s^2  0.140 s
      7-7    0.140-0.140    5  accelerates too hard  6136.154  6000 mm/s^2  0.140 s
      7-7    0.140-0.140    6  accelerates too hard  6136.162  6000 mm/s^2  0.140 s
      Warning: effect 1 (fast.csv) goes further between ticks than was checked, first at 0.022 s.
      Worst leg: 1, at 102.3% of its acceleration limit (6136.162 mm/s^2 at 0.140 s).
      Passes if the whole cue is turned down to 97%.

    PASS Gentle: 13 ticks
      Worst leg: 1, at 24.8% of its acceleration limit (1487.272 mm/s^2 at 0.120 s).

    2 of 3 cues passed.

    """
  with_example(50, cues, () => {
    write_file(
      "spike.csv",
      "time_s,heave_mm\n0,0\n1,10\n1.01,900\n1.02,10\n1.5,5\n1.51,-900\n1.52,5\n2,0\n",
    )
    write_file("fast.csv", shake_csv(size_mm: 20.0, hz: 49.0))
    write_file("slow.csv", shake_csv(size_mm: 3.0, hz: 2.0))
    expect run_command("platform.json cues.json")
      == CommandResult { exit_code: 1, stdout: expected }
  })
}

test "a row may be 1 mm or 0.1 degree beyond its ticks, at full strength, and no more"
    with scenarios {
  cues = `
    {"name": "At the edge", "effects": [{"file": "at.csv"}, {"file": "roll_at.csv"}]},
    {"name": "Past it", "effects": [
      {"file": "past.csv", "strength_percent": 10},
      {"file": "roll_past.csv"}
    ]},
    {"name": "Cut between ticks", "effects": [{"file": "up.csv"}, {"file": "on.csv"}]}
    `
  expected = """
    PASS At the edge: 6 ticks
      Worst leg: 5, at 13.5% of its acceleration limit (808.075 mm/s^2 at 0.300 s).

    PASS Past it: 6 ticks
      Warning: effect 1 (past.csv) goes further between ticks than was checked, first at 0.150 s.
      Warning: effect 2 (roll_past.csv) goes further between ticks than was checked, first at 0.150 s.
      Worst leg: 2, at 10.1% of its acceleration limit (607.348 mm/s^2 at 0.200 s).

    PASS Cut between ticks: 9 ticks
      Worst leg: 1, at 56.6% of its acceleration limit (3395.325 mm/s^2 at 0.400 s).

    3 of 3 cues passed.

    """
  with_example(10, cues, () => {
    write_file("at.csv", "time_s,heave_mm\n0,0\n0.1,2\n0.15,5\n0.2,4\n0.3,0\n")
    write_file("past.csv", "time_s,heave_mm\n0,0\n0.1,2\n0.15,0.998\n0.2,4\n0.3,0\n")
    write_file("roll_at.csv", "time_s,roll_deg\n0,0\n0.1,0.2\n0.15,0.3\n0.2,0\n")
    write_file("roll_past.csv", "time_s,roll_deg\n0,0\n0.1,0.2\n0.15,0.302\n0.2,0\n")
    write_file("up.csv", "time_s,heave_mm\n0,0\n0.24,48\n0.25,50\n")
    write_file("on.csv", "time_s,heave_mm\n0.25,50\n0.26,52\n0.3,60\n0.6,0\n")
    expect run_command("platform.json cues.json") == CommandResult { stdout: expected }
  })
}

test "a window that begins between ticks is warned of, and a fixed start there isn't"
    with scenarios {
  cues = `
    {"name": "Between ticks", "effects": [
      {"file": "bump.csv", "start_s": 0.01, "latest_start_s": 4}
    ]},
    {"name": "On a tick", "effects": [{"file": "bump.csv", "start_s": 0.02, "latest_start_s": 4}]},
    {"name": "No window", "effects": [{"file": "bump.csv", "start_s": 0.01}]}
    `
  expected = """
    PASS Between ticks: 13 ticks
      Timings: 200 checked, 0 failed.
      Worst timing: effect 1 (bump.csv) starts at 0.010 s.
      Warning: effect 1 (bump.csv) has a window that begins between ticks, so no start on a tick was checked.
      Worst leg: 1, at 70.2% of its acceleration limit (4211.069 mm/s^2 at 0.120 s).

    FAIL On a tick: 6 findings in 14 ticks
      Timings: 200 checked, 200 failed.
      Worst timing: effect 1 (bump.csv) starts at 0.020 s.
      ticks  seconds      leg  fault                     peak  limit        peak at
      7-7    0.140-0.140    1  accelerates too hard  8423.761  6000 mm/s^2  0.140 s
      7-7    0.140-0.140    2  accelerates too hard  8423.750  6000 mm/s^2  0.140 s
      7-7    0.140-0.140    3  accelerates too hard  8423.438  6000 mm/s^2  0.140 s
      7-7    0.140-0.140    4  accelerates too hard  8423.438  6000 mm/s^2  0.140 s
      7-7    0.140-0.140    5  accelerates too hard  8423.750  6000 mm/s^2  0.140 s
      7-7    0.140-0.140    6  accelerates too hard  8423.761  6000 mm/s^2  0.140 s
      Worst leg: 1, at 140.4% of its acceleration limit (8423.761 mm/s^2 at 0.140 s).
      Can fail if effect 1 (bump.csv) starts at 0.020-4.000 s.
      Passes if the whole cue is turned down to 71%.

    PASS No window: 13 ticks
      Worst leg: 1, at 70.2% of its acceleration limit (4211.069 mm/s^2 at 0.120 s).

    2 of 3 cues passed.

    """
  with_example(50, cues, () => {
    write_file("bump.csv", "time_s,heave_mm\n0,0\n0.1,10\n0.2,0\n")
    expect run_command("platform.json cues.json")
      == CommandResult { exit_code: 1, stdout: expected }
  })
}

test "only a window's own effect is warned of it, and after its other warning" with scenarios {
  cues = `
    {"name": "Near enough", "effects": [
      {"file": "soft.csv", "start_s": 0.33333, "latest_start_s": 0.4},
      {"file": "soft.csv", "start_s": 0.71, "moves_with": 1}
    ]},
    {"name": "Both warnings", "effects": [
      {"file": "soft.csv"},
      {"file": "sharp.csv", "start_s": 0.325, "latest_start_s": 0.4}
    ]}
    `
  expected = """
    PASS Near enough: 57 ticks
      Timings: 5 checked, 0 failed.
      Worst timing: effect 1 (soft.csv) starts at 0.333 s.
      Worst leg: 1, at 33.6% of its acceleration limit (2018.496 mm/s^2 at 0.450 s).

    FAIL Both warnings: 18 findings in 34 ticks
      Timings: 5 checked, 5 failed.
      Worst timing: effect 2 (sharp.csv) starts at 0.325 s.
      ticks  seconds      leg  fault                      peak  limit        peak at
      20-21  0.333-0.350    1  accelerates too hard   7581.046  6000 mm/s^2  0.350 s
      20-21  0.333-0.350    2  accelerates too hard   7581.036  6000 mm/s^2  0.350 s
      20-21  0.333-0.350    3  accelerates too hard   7580.755  6000 mm/s^2  0.350 s
      20-21  0.333-0.350    4  accelerates too hard   7580.755  6000 mm/s^2  0.350 s
      20-21  0.333-0.350    5  accelerates too hard   7581.036  6000 mm/s^2  0.350 s
      20-21  0.333-0.350    6  accelerates too hard   7581.046  6000 mm/s^2  0.350 s
      26-27  0.433-0.450    1  accelerates too hard  15208.932  6000 mm/s^2  0.433 s
      26-27  0.433-0.450    2  accelerates too hard  15208.914  6000 mm/s^2  0.433 s
      26-27  0.433-0.450    3  accelerates too hard  15208.358  6000 mm/s^2  0.433 s
      26-27  0.433-0.450    4  accelerates too hard  15208.358  6000 mm/s^2  0.433 s
      26-27  0.433-0.450    5  accelerates too hard  15208.914  6000 mm/s^2  0.433 s
      26-27  0.433-0.450    6  accelerates too hard  15208.932  6000 mm/s^2  0.433 s
      32-33  0.533-0.550    1  accelerates too hard   7581.046  6000 mm/s^2  0.533 s
      32-33  0.533-0.550    2  accelerates too hard   7581.036  6000 mm/s^2  0.533 s
      32-33  0.533-0.550    3  accelerates too hard   7580.755  6000 mm/s^2  0.533 s
      32-33  0.533-0.550    4  accelerates too hard   7580.755  6000 mm/s^2  0.533 s
      32-33  0.533-0.550    5  accelerates too hard   7581.036  6000 mm/s^2  0.533 s
      32-33  0.533-0.550    6  accelerates too hard   7581.046  6000 mm/s^2  0.533 s
      Warning: effect 2 (sharp.csv) goes further between ticks than was checked, first at 0.425 s.
      Warning: effect 2 (sharp.csv) has a window that begins between ticks, so no start on a tick was checked.
      Worst leg: 1, at 253.5% of its acceleration limit (15208.932 mm/s^2 at 0.433 s).
      Can fail if effect 2 (sharp.csv) starts at 0.325-0.392 s.
      Passes if the whole cue is turned down to 35%.
      Passes if only effect 2 (sharp.csv) is turned down to 35%.

    1 of 2 cues passed.

    """
  with_example(60, cues, () => {
    write_file("soft.csv", "time_s,heave_mm\n0,0\n0.1,2\n0.2,0\n")
    write_file("sharp.csv", "time_s,heave_mm\n0,0\n0.1,30\n0.2,0\n")
    expect run_command("platform.json cues.json --step 5")
      == CommandResult { exit_code: 1, stdout: expected }
  })
}

test "a jolt between a neutral first and last row is warned of, with five decimals or six"
    with scenarios {
  cues = `
    {"name": "Six decimals", "effects": [{"file": "six.csv"}]},
    {"name": "Five decimals", "effects": [{"file": "five.csv"}]},
    {"name": "Shake", "effects": [{"file": "shake.csv"}]}
    `
  expected = """
    PASS Six decimals: 4 ticks
      Warning: effect 1 (six.csv) moves only between ticks, so it wasn't checked. Is tick_hz right?
      No leg moves.

    PASS Five decimals: 6 ticks
      Warning: effect 1 (five.csv) moves only between ticks, so it wasn't checked. Is tick_hz right?
      No leg moves.

    PASS Shake: 9 ticks
      Warning: effect 1 (shake.csv) goes further between ticks than was checked, first at 0.008 s.
      Worst leg: 1, at 0.0% of its acceleration limit (2.422 mm/s^2 at 0.017 s).

    3 of 3 cues passed.

    """
  with_example(60, cues, () => {
    write_file("six.csv", "time_s,heave_mm\n0,0\n0.008333,900\n0.016667,0\n")
    write_file("five.csv", "time_s,heave_mm\n0.03333,0\n0.04167,900\n0.05,0\n")
    write_file(
      "shake.csv",
      "time_s,heave_mm\n0.000000,0\n0.008333,20\n0.016667,0\n0.025000,-20\n0.033333,0\n0.041667,20\n0.050000,0\n0.058333,-20\n0.066667,0\n0.075000,20\n0.083333,0\n0.091667,-20\n0.100000,0\n",
    )
    expect run_command("platform.json cues.json") == CommandResult { stdout: expected }
  })
}

test "the table has a neutral first and last row that are timed to five decimals" with scenarios {
  cues = `
    {"name": "Jolt", "effects": [{"file": "five.csv"}]}
    `
  expected = """
    {table_header}
    0,0.000000,1783.787,0.000,0.000,1783.789,0.000,0.000,1783.855,0.000,0.000,1783.855,0.000,0.000,1783.789,0.000,0.000,1783.787,0.000,0.000
    1,0.016667,1783.787,0.000,0.000,1783.789,0.000,0.000,1783.855,0.000,0.000,1783.855,0.000,0.000,1783.789,0.000,0.000,1783.787,0.000,0.000
    2,0.033333,1783.787,0.000,0.000,1783.789,0.000,0.000,1783.855,0.000,0.000,1783.855,0.000,0.000,1783.789,0.000,0.000,1783.787,0.000,0.000
    3,0.050000,1783.787,0.000,0.000,1783.789,0.000,0.000,1783.855,0.000,0.000,1783.855,0.000,0.000,1783.789,0.000,0.000,1783.787,0.000,0.000
    4,0.066667,1783.787,0.000,0.000,1783.789,0.000,0.000,1783.855,0.000,0.000,1783.855,0.000,0.000,1783.789,0.000,0.000,1783.787,0.000,0.000
    5,0.083333,1783.787,0.000,0.000,1783.789,0.000,0.000,1783.855,0.000,0.000,1783.855,0.000,0.000,1783.789,0.000,0.000,1783.787,0.000,0.000

    """
  with_example(60, cues, () => {
    write_file("five.csv", "time_s,heave_mm\n0.03333,0\n0.04167,900\n0.05,0\n")
    expect run_command("platform.json cues.json --table Jolt") == CommandResult { stdout: expected }
  })
}

test "a start of a billion seconds is refused, and no cue is checked" with scenarios {
  cues = `
    {"name": "Fine", "effects": [{"file": "bump.csv"}]},
    {"name": "Far off", "effects": [{"file": "bump.csv", "start_s": 1000000000}]}
    `
  with_example(50, cues, () => {
    write_file("bump.csv", "time_s,heave_mm\n0,0\n0.1,10\n0.2,0\n")
    result = run_command("platform.json cues.json")
    expect result.exit_code == 2 and result.stdout == ""
    expect result.stderr.contains("Far off") and result.stderr.contains("ticks")
  })
}

test "an effect that's timed in microseconds is refused, even for a table" with scenarios {
  cues = `
    {"name": "Microseconds", "effects": [{"file": "micro.csv"}]}
    `
  with_example(50, cues, () => {
    write_file("micro.csv", "time_s,heave_mm\n0,0\n2000000,10\n4000000,0\n")
    result = run_command("platform.json cues.json --table Microseconds")
    expect result.exit_code == 2 and result.stdout == ""
    expect result.stderr.contains("Microseconds") and result.stderr.contains("ticks")
  })
}
