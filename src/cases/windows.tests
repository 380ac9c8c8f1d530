// Cases in which an effect can start at any moment of a window.
import server/scenarios { CommandResult, run_command, write_file }
import ./common { bump_csv, swell_csv, table_header, with_example_platform }

test "a bump that passes at one start fails at six others" with scenarios {
  cues = `
    {"name": "One start", "effects": [{"file": "swell.csv"}, {"file": "bump.csv", "start_s": 0}]},
    {"name": "Any start", "effects": [
      {"file": "swell.csv"},
      {"file": "bump.csv", "latest_start_s": 1.6}
    ]}
    `
  expected = """
    PASS One start: 19 ticks
      Worst leg: 1, at 83.0% of its acceleration limit (4980.064 mm/s^2 at 1.300 s).

    FAIL Any start: 18 findings in 19 ticks
      Timings: 17 checked, 6 failed.
      Worst timing: effect 2 (bump.csv) starts at 0.800 s.
      ticks  seconds      leg  fault                     peak  limit        peak at
      11-11  1.100-1.100    1  too fast               505.502  500 mm/s     1.100 s
      11-11  1.100-1.100    1  accelerates too hard  6746.477  6000 mm/s^2  1.100 s
      11-11  1.100-1.100    2  too fast               505.502  500 mm/s     1.100 s
      11-11  1.100-1.100    2  accelerates too hard  6746.469  6000 mm/s^2  1.100 s
      11-11  1.100-1.100    3  too fast               505.483  500 mm/s     1.100 s
      11-11  1.100-1.100    3  accelerates too hard  6746.220  6000 mm/s^2  1.100 s
      11-11  1.100-1.100    4  too fast               505.483  500 mm/s     1.100 s
      11-11  1.100-1.100    4  accelerates too hard  6746.220  6000 mm/s^2  1.100 s
      11-11  1.100-1.100    5  too fast               505.502  500 mm/s     1.100 s
      11-11  1.100-1.100    5  accelerates too hard  6746.469  6000 mm/s^2  1.100 s
      11-11  1.100-1.100    6  too fast               505.502  500 mm/s     1.100 s
      11-11  1.100-1.100    6  accelerates too hard  6746.477  6000 mm/s^2  1.100 s
      13-13  1.300-1.300    1  accelerates too hard  6651.808  6000 mm/s^2  1.300 s
      13-13  1.300-1.300    2  accelerates too hard  6651.799  6000 mm/s^2  1.300 s
      13-13  1.300-1.300    3  accelerates too hard  6651.537  6000 mm/s^2  1.300 s
      13-13  1.300-1.300    4  accelerates too hard  6651.537  6000 mm/s^2  1.300 s
      13-13  1.300-1.300    5  accelerates too hard  6651.799  6000 mm/s^2  1.300 s
      13-13  1.300-1.300    6  accelerates too hard  6651.808  6000 mm/s^2  1.300 s
      Worst leg: 1, at 112.4% of its acceleration limit (6746.477 mm/s^2 at 1.100 s).
      Can fail if effect 2 (bump.csv) starts at 0.200-0.200 s.
      Can fail if effect 2 (bump.csv) starts at 0.400-0.400 s.
      Can fail if effect 2 (bump.csv) starts at 0.700-0.900 s.
      Can fail if effect 2 (bump.csv) starts at 1.200-1.200 s.
      Passes if the whole cue is turned down to 88%.
      Passes if only effect 1 (swell.csv) is turned down to 77%.
      Passes if only effect 2 (bump.csv) is turned down to 61%.

    1 of 2 cues passed.

    """
  with_example_platform(10, cues, () => {
    write_file("swell.csv", swell_csv)
    write_file("bump.csv", bump_csv)
    expect run_command("platform.json cues.json")
      == CommandResult { exit_code: 1, stdout: expected }
  })
}

test "a window has whole ticks from its own start, and a tie goes to the earliest" with scenarios {
  cues = `
    {"name": "Alone", "effects": [{"file": "bump.csv", "start_s": 0.25, "latest_start_s": 0.6}]},
    {"name": "No room", "effects": [{"file": "bump.csv", "start_s": 0.2, "latest_start_s": 0.2}]},
    {"name": "Just reaches", "effects": [
      {"file": "swell.csv"},
      {"file": "bump.csv", "start_s": 1.2, "latest_start_s": 1.49995, "strength_percent": 40}
    ]},
    {"name": "Just short", "effects": [
      {"file": "swell.csv"},
      {"file": "bump.csv", "start_s": 1.2, "latest_start_s": 1.4998, "strength_percent": 40}
    ]}
    `
  expected = """
    PASS Alone: 9 ticks
      Timings: 4 checked, 0 failed.
      Worst timing: effect 1 (bump.csv) starts at 0.250 s.
      Warning: effect 1 (bump.csv) goes further between ticks than was checked, first at 0.450 s.
      Warning: effect 1 (bump.csv) has a window that begins between ticks, so no start on a tick was checked.
      Worst leg: 1, at 33.8% of its speed limit (168.828 mm/s at 0.400 s).

    PASS No room: 9 ticks
      Timings: 1 checked, 0 failed.
      Worst timing: effect 1 (bump.csv) starts at 0.200 s.
      Worst leg: 1, at 56.4% of its acceleration limit (3382.908 mm/s^2 at 0.500 s).

    PASS Just reaches: 19 ticks
      Timings: 4 checked, 0 failed.
      Worst timing: effect 2 (bump.csv) starts at 1.200 s.
      Worst leg: 1, at 94.1% of its acceleration limit (5645.134 mm/s^2 at 1.300 s).

    PASS Just short: 19 ticks
      Timings: 3 checked, 0 failed.
      Worst timing: effect 2 (bump.csv) starts at 1.200 s.
      Worst leg: 1, at 94.1% of its acceleration limit (5645.134 mm/s^2 at 1.300 s).

    4 of 4 cues passed.

    """
  with_example_platform(10, cues, () => {
    write_file("swell.csv", swell_csv)
    write_file("bump.csv", bump_csv)
    expect run_command("platform.json cues.json") == CommandResult { stdout: expected }
  })
}

test "two windows are checked in every combination" with scenarios {
  cues = `
    {"name": "Two windows", "effects": [
      {"file": "bump.csv", "start_s": 0.4},
      {"file": "rise.csv", "latest_start_s": 0.4, "strength_percent": 80},
      {"file": "tilt.csv", "start_s": 0.5, "latest_start_s": 0.9}
    ]}
    `
  expected = """
    FAIL Two windows: 5 findings in 11 ticks
      Timings: 25 checked, 5 failed.
      Worst timing: effect 2 (rise.csv) starts at 0.400 s.
      Worst timing: effect 3 (tilt.csv) starts at 0.500 s.
      ticks  seconds      leg  fault                     peak  limit        peak at
      6-6    0.600-0.600    5  accelerates too hard  6396.106  6000 mm/s^2  0.600 s
      6-6    0.600-0.600    6  accelerates too hard  6067.734  6000 mm/s^2  0.600 s
      7-7    0.700-0.700    1  accelerates too hard  6382.109  6000 mm/s^2  0.700 s
      7-7    0.700-0.700    2  too fast               506.739  500 mm/s     0.700 s
      7-7    0.700-0.700    2  accelerates too hard  7085.695  6000 mm/s^2  0.700 s
      Worst leg: 2, at 118.1% of its acceleration limit (7085.695 mm/s^2 at 0.700 s).
      Can fail if effect 2 (rise.csv) starts at 0.000-0.200 s.
      Can fail if effect 2 (rise.csv) starts at 0.400-0.400 s.
      Can fail if effect 3 (tilt.csv) starts at 0.500-0.600 s.
      Passes if the whole cue is turned down to 84%.
      Passes if only effect 3 (tilt.csv) is turned down to 70%.

    0 of 1 cue passed.

    """
  with_example_platform(10, cues, () => {
    write_file("rise.csv", "time_s,heave_mm\n0,0\n0.1,45\n0.3,0\n")
    write_file("tilt.csv", "time_s,roll_deg\n0,0\n0.1,1.2\n0.2,0\n")
    write_file("bump.csv", bump_csv)
    expect run_command("platform.json cues.json")
      == CommandResult { exit_code: 1, stdout: expected }
  })
}

test "a handover holds if its files move together, and breaks if they don't" with scenarios {
  cues = `
    {"name": "Together", "effects": [
      {"file": "down.csv", "start_s": 0.2, "moves_with": 2},
      {"file": "up.csv", "latest_start_s": 0.3}
    ]},
    {"name": "Apart", "effects": [
      {"file": "up.csv"},
      {"file": "down.csv", "start_s": 0.2, "latest_start_s": 0.4}
    ]}
    `
  expected = """
    PASS Together: 7 ticks
      Timings: 4 checked, 0 failed.
      Worst timing: effect 2 (up.csv) starts at 0.000 s.
      Worst leg: 1, at 70.6% of its acceleration limit (4234.496 mm/s^2 at 0.300 s).

    FAIL Apart: 6 findings in 9 ticks
      Timings: 3 checked, 1 failed.
      Worst timing: effect 2 (down.csv) starts at 0.400 s.
      ticks  seconds      leg  fault                     peak  limit        peak at
      3-5    0.300-0.500    1  accelerates too hard  8449.177  6000 mm/s^2  0.400 s
      3-5    0.300-0.500    2  accelerates too hard  8449.167  6000 mm/s^2  0.400 s
      3-5    0.300-0.500    3  accelerates too hard  8448.858  6000 mm/s^2  0.400 s
      3-5    0.300-0.500    4  accelerates too hard  8448.858  6000 mm/s^2  0.400 s
      3-5    0.300-0.500    5  accelerates too hard  8449.167  6000 mm/s^2  0.400 s
      3-5    0.300-0.500    6  accelerates too hard  8449.177  6000 mm/s^2  0.400 s
      Note: effect 1 (up.csv) ends away from neutral, so it jumps at 0.200 s.
      Note: effect 2 (down.csv) begins away from neutral, so it jumps at 0.400 s.
      Worst leg: 1, at 140.8% of its acceleration limit (8449.177 mm/s^2 at 0.400 s).
      Can fail if effect 2 (down.csv) starts at 0.400-0.400 s.
      Passes if the whole cue is turned down to 71%.

    1 of 2 cues passed.

    """
  with_example_platform(10, cues, () => {
    write_file("up.csv", "time_s,heave_mm\n0,0\n0.2,50\n")
    write_file("down.csv", "time_s,heave_mm\n0,50\n0.2,0\n")
    expect run_command("platform.json cues.json")
      == CommandResult { exit_code: 1, stdout: expected }
  })
}

test "the table of a cue with a window is that of its worst timing" with scenarios {
  cues = `
    {"name": "Over a bump", "effects": [
      {"file": "bump.csv", "start_s": 0.2},
      {"file": "up.csv", "latest_start_s": 0.4},
      {"file": "down.csv", "start_s": 0.2, "moves_with": 2}
    ]}
    `
  expected = """
    {table_header}
    0,0.000000,1783.787,0.000,0.000,1783.789,0.000,0.000,1783.855,0.000,0.000,1783.855,0.000,0.000,1783.789,0.000,0.000,1783.787,0.000,0.000
    1,0.100000,1783.787,0.000,0.000,1783.789,0.000,0.000,1783.855,0.000,0.000,1783.855,0.000,0.000,1783.789,0.000,0.000,1783.787,0.000,0.000
    2,0.200000,1783.787,0.000,0.000,1783.789,0.000,0.000,1783.855,0.000,0.000,1783.855,0.000,0.000,1783.789,0.000,0.000,1783.787,0.000,0.000
    3,0.300000,1821.790,380.036,3800.363,1821.792,380.036,3800.358,1821.858,380.022,3800.219,1821.858,380.022,3800.219,1821.792,380.036,3800.358,1821.790,380.036,3800.363
    4,0.400000,1860.106,383.159,31.223,1860.108,383.158,31.223,1860.172,383.145,31.227,1860.172,383.145,31.227,1860.108,383.158,31.223,1860.106,383.159,31.223
    5,0.500000,1821.790,-383.159,-7663.171,1821.792,-383.158,-7663.162,1821.858,-383.145,-7662.893,1821.858,-383.145,-7662.893,1821.792,-383.158,-7663.162,1821.790,-383.159,-7663.171
    6,0.600000,1783.787,-380.036,31.223,1783.789,-380.036,31.223,1783.855,-380.022,31.227,1783.855,-380.022,31.227,1783.789,-380.036,31.223,1783.787,-380.036,31.223
    7,0.700000,1783.787,0.000,3800.363,1783.789,0.000,3800.358,1783.855,0.000,3800.219,1783.855,0.000,3800.219,1783.789,0.000,3800.358,1783.787,0.000,3800.363
    8,0.800000,1783.787,0.000,0.000,1783.789,0.000,0.000,1783.855,0.000,0.000,1783.855,0.000,0.000,1783.789,0.000,0.000,1783.787,0.000,0.000

    """
  with_example_platform(10, cues, () => {
    write_file("up.csv", "time_s,heave_mm\n0,0\n0.2,50\n")
    write_file("down.csv", "time_s,heave_mm\n0,50\n0.2,0\n")
    write_file("bump.csv", bump_csv)
    expect run_command("platform.json cues.json --table 'Over a bump'")
      == CommandResult { stdout: expected }
  })
}
