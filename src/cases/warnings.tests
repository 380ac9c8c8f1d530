// Cases about the three warnings of what falls between ticks.
import math { pi }
import server/scenarios { CommandResult, run_command, write_file }
import ./common { with_example_platform }

// A sine wave that fades in and out over 0.2 s, with a row for each millisecond.
fn shake_csv(size_mm: F64, hz: F64) -> Text {
  var csv = "time_s,heave_mm\n"
  for row in 0..=200 {
    time = F64(row) / 1000.0
    height = size_mm * (2.0 * pi * hz * time).sin() * (pi * time / 0.2).sin().powi(2)
    csv.add("{time},{height.to_fixed(4)}\n")
  }

  csv
}

test "a jolt between a neutral first and last row is warned of, with five decimals or six"
    with scenarios {
  cues = `
    {"name": "Six decimals", "effects": [{"file": "six.csv"}]},
    {"name": "Five decimals", "effects": [{"file": "five.csv"}]},
    {"name": "Shake", "effects": [{"file": "shake.csv"}]}
    `
  expected = """
    PASS Six decimals: 4 ticks
      Warning: effect 1 (six.csv) moves only between ticks, so it wasn't checked. Is tick_hz right?
      No leg moves.

    PASS Five decimals: 6 ticks
      Warning: effect 1 (five.csv) moves only between ticks, so it wasn't checked. Is tick_hz right?
      No leg moves.

    PASS Shake: 9 ticks
      Warning: effect 1 (shake.csv) goes further between ticks than was checked, first at 0.008 s.
      Worst leg: 1, at 0.0% of its acceleration limit (2.422 mm/s^2 at 0.017 s).

    3 of 3 cues passed.

    """
  with_example_platform(60, cues, () => {
    write_file("six.csv", "time_s,heave_mm\n0,0\n0.008333,900\n0.016667,0\n")
    write_file("five.csv", "time_s,heave_mm\n0.03333,0\n0.04167,900\n0.05,0\n")
    write_file(
      "shake.csv",
      "time_s,heave_mm\n0.000000,0\n0.008333,20\n0.016667,0\n0.025000,-20\n0.033333,0\n0.041667,20\n0.050000,0\n0.058333,-20\n0.066667,0\n0.075000,20\n0.083333,0\n0.091667,-20\n0.100000,0\n",
    )
    expect run_command("platform.json cues.json") == CommandResult { stdout: expected }
  })
}

test "a spike or a fast shake between ticks is warned of, and a gentle swell isn't" with scenarios {
  cues = `
    {"name": "Spike", "effects": [{"file": "spike.csv", "start_s": 0.52}]},
    {"name": "Fast shake", "effects": [{"file": "fast.csv"}]},
    {"name": "Gentle", "effects": [{"file": "slow.csv"}]}
    `
  expected = """
    PASS Spike: 129 ticks
      Warning: effect 1 (spike.csv) goes further between ticks than was checked, first at 1.530 s.
      Worst leg: 1, at 7.3% of its acceleration limit (438.813 mm/s^2 at 1.560 s).

    FAIL Fast shake: 6 findings in 13 ticks
      ticks  seconds      leg  fault                     peak  limit        peak at
      7-7    0.140-0.140    1  accelerates too hard  6136.162  6000 mm/s^2  0.140 s
      7-7    0.140-0.140    2  accelerates too hard  6136.154  6000 mm/s^2  0.140 s
      7-7    0.140-0.140    3  accelerates too hard  6135.922  6000 mm/s^2  0.140 s
      7-7    0.140-0.140    4  accelerates too hard  6135.922  6000 mm/s^2  0.140 s
      7-7    0.140-0.140    5  accelerates too hard  6136.154  6000 mm/s^2  0.140 s
      7-7    0.140-0.140    6  accelerates too hard  6136.162  6000 mm/s^2  0.140 s
      Warning: effect 1 (fast.csv) goes further between ticks than was checked, first at 0.022 s.
      Worst leg: 1, at 102.3% of its acceleration limit (6136.162 mm/s^2 at 0.140 s).
      Passes if the whole cue is turned down to 97%.

    PASS Gentle: 13 ticks
      Worst leg: 1, at 24.8% of its acceleration limit (1487.272 mm/s^2 at 0.120 s).

    2 of 3 cues passed.

    """
  with_example_platform(50, cues, () => {
    write_file(
      "spike.csv",
      "time_s,heave_mm\n0,0\n1,10\n1.01,900\n1.02,10\n1.5,5\n1.51,-900\n1.52,5\n2,0\n",
    )
    write_file("fast.csv", shake_csv(size_mm: 20.0, hz: 49.0))
    write_file("slow.csv", shake_csv(size_mm: 3.0, hz: 2.0))
    expect run_command("platform.json cues.json")
      == CommandResult { exit_code: 1, stdout: expected }
  })
}

test "a row may be 1 mm or 0.1 degree beyond its ticks, at full strength, and no more"
    with scenarios {
  cues = `
    {"name": "At the edge", "effects": [{"file": "at.csv"}, {"file": "roll_at.csv"}]},
    {"name": "Past it", "effects": [
      {"file": "past.csv", "strength_percent": 10},
      {"file": "roll_past.csv"}
    ]},
    {"name": "Cut between ticks", "effects": [{"file": "up.csv"}, {"file": "on.csv"}]}
    `
  expected = """
    PASS At the edge: 6 ticks
      Worst leg: 5, at 13.5% of its acceleration limit (808.075 mm/s^2 at 0.300 s).

    PASS Past it: 6 ticks
      Warning: effect 1 (past.csv) goes further between ticks than was checked, first at 0.150 s.
      Warning: effect 2 (roll_past.csv) goes further between ticks than was checked, first at 0.150 s.
      Worst leg: 2, at 10.1% of its acceleration limit (607.348 mm/s^2 at 0.200 s).

    PASS Cut between ticks: 9 ticks
      Worst leg: 1, at 56.6% of its acceleration limit (3395.325 mm/s^2 at 0.400 s).

    3 of 3 cues passed.

    """
  with_example_platform(10, cues, () => {
    write_file("at.csv", "time_s,heave_mm\n0,0\n0.1,2\n0.15,5\n0.2,4\n0.3,0\n")
    write_file("past.csv", "time_s,heave_mm\n0,0\n0.1,2\n0.15,0.998\n0.2,4\n0.3,0\n")
    write_file("roll_at.csv", "time_s,roll_deg\n0,0\n0.1,0.2\n0.15,0.3\n0.2,0\n")
    write_file("roll_past.csv", "time_s,roll_deg\n0,0\n0.1,0.2\n0.15,0.302\n0.2,0\n")
    write_file("up.csv", "time_s,heave_mm\n0,0\n0.24,48\n0.25,50\n")
    write_file("on.csv", "time_s,heave_mm\n0.25,50\n0.26,52\n0.3,60\n0.6,0\n")
    expect run_command("platform.json cues.json") == CommandResult { stdout: expected }
  })
}

test "a window that begins between ticks is warned of, and a fixed start there isn't"
    with scenarios {
  cues = `
    {"name": "Between ticks", "effects": [
      {"file": "bump.csv", "start_s": 0.01, "latest_start_s": 4}
    ]},
    {"name": "On a tick", "effects": [{"file": "bump.csv", "start_s": 0.02, "latest_start_s": 4}]},
    {"name": "No window", "effects": [{"file": "bump.csv", "start_s": 0.01}]}
    `
  expected = """
    PASS Between ticks: 13 ticks
      Timings: 200 checked, 0 failed.
      Worst timing: effect 1 (bump.csv) starts at 0.010 s.
      Warning: effect 1 (bump.csv) has a window that begins between ticks, so no start on a tick was checked.
      Worst leg: 1, at 70.2% of its acceleration limit (4211.069 mm/s^2 at 0.120 s).

    FAIL On a tick: 6 findings in 14 ticks
      Timings: 200 checked, 200 failed.
      Worst timing: effect 1 (bump.csv) starts at 0.020 s.
      ticks  seconds      leg  fault                     peak  limit        peak at
      7-7    0.140-0.140    1  accelerates too hard  8423.761  6000 mm/s^2  0.140 s
      7-7    0.140-0.140    2  accelerates too hard  8423.750  6000 mm/s^2  0.140 s
      7-7    0.140-0.140    3  accelerates too hard  8423.438  6000 mm/s^2  0.140 s
      7-7    0.140-0.140    4  accelerates too hard  8423.438  6000 mm/s^2  0.140 s
      7-7    0.140-0.140    5  accelerates too hard  8423.750  6000 mm/s^2  0.140 s
      7-7    0.140-0.140    6  accelerates too hard  8423.761  6000 mm/s^2  0.140 s
      Worst leg: 1, at 140.4% of its acceleration limit (8423.761 mm/s^2 at 0.140 s).
      Can fail if effect 1 (bump.csv) starts at 0.020-4.000 s.
      Passes if the whole cue is turned down to 71%.

    PASS No window: 13 ticks
      Worst leg: 1, at 70.2% of its acceleration limit (4211.069 mm/s^2 at 0.120 s).

    2 of 3 cues passed.

    """
  with_example_platform(50, cues, () => {
    write_file("bump.csv", "time_s,heave_mm\n0,0\n0.1,10\n0.2,0\n")
    expect run_command("platform.json cues.json")
      == CommandResult { exit_code: 1, stdout: expected }
  })
}

test "only a window's own effect is warned of it, and after its other warning" with scenarios {
  cues = `
    {"name": "Near enough", "effects": [
      {"file": "soft.csv", "start_s": 0.33333, "latest_start_s": 0.4},
      {"file": "soft.csv", "start_s": 0.71, "moves_with": 1}
    ]},
    {"name": "Both warnings", "effects": [
      {"file": "soft.csv"},
      {"file": "sharp.csv", "start_s": 0.325, "latest_start_s": 0.4}
    ]}
    `
  expected = """
    PASS Near enough: 57 ticks
      Timings: 5 checked, 0 failed.
      Worst timing: effect 1 (soft.csv) starts at 0.333 s.
      Worst leg: 1, at 33.6% of its acceleration limit (2018.496 mm/s^2 at 0.450 s).

    FAIL Both warnings: 18 findings in 34 ticks
      Timings: 5 checked, 5 failed.
      Worst timing: effect 2 (sharp.csv) starts at 0.325 s.
      ticks  seconds      leg  fault                      peak  limit        peak at
      20-21  0.333-0.350    1  accelerates too hard   7581.046  6000 mm/s^2  0.350 s
      20-21  0.333-0.350    2  accelerates too hard   7581.036  6000 mm/s^2  0.350 s
      20-21  0.333-0.350    3  accelerates too hard   7580.755  6000 mm/s^2  0.350 s
      20-21  0.333-0.350    4  accelerates too hard   7580.755  6000 mm/s^2  0.350 s
      20-21  0.333-0.350    5  accelerates too hard   7581.036  6000 mm/s^2  0.350 s
      20-21  0.333-0.350    6  accelerates too hard   7581.046  6000 mm/s^2  0.350 s
      26-27  0.433-0.450    1  accelerates too hard  15208.932  6000 mm/s^2  0.433 s
      26-27  0.433-0.450    2  accelerates too hard  15208.914  6000 mm/s^2  0.433 s
      26-27  0.433-0.450    3  accelerates too hard  15208.358  6000 mm/s^2  0.433 s
      26-27  0.433-0.450    4  accelerates too hard  15208.358  6000 mm/s^2  0.433 s
      26-27  0.433-0.450    5  accelerates too hard  15208.914  6000 mm/s^2  0.433 s
      26-27  0.433-0.450    6  accelerates too hard  15208.932  6000 mm/s^2  0.433 s
      32-33  0.533-0.550    1  accelerates too hard   7581.046  6000 mm/s^2  0.533 s
      32-33  0.533-0.550    2  accelerates too hard   7581.036  6000 mm/s^2  0.533 s
      32-33  0.533-0.550    3  accelerates too hard   7580.755  6000 mm/s^2  0.533 s
      32-33  0.533-0.550    4  accelerates too hard   7580.755  6000 mm/s^2  0.533 s
      32-33  0.533-0.550    5  accelerates too hard   7581.036  6000 mm/s^2  0.533 s
      32-33  0.533-0.550    6  accelerates too hard   7581.046  6000 mm/s^2  0.533 s
      Warning: effect 2 (sharp.csv) goes further between ticks than was checked, first at 0.425 s.
      Warning: effect 2 (sharp.csv) has a window that begins between ticks, so no start on a tick was checked.
      Worst leg: 1, at 253.5% of its acceleration limit (15208.932 mm/s^2 at 0.433 s).
      Can fail if effect 2 (sharp.csv) starts at 0.325-0.392 s.
      Passes if the whole cue is turned down to 35%.
      Passes if only effect 2 (sharp.csv) is turned down to 35%.

    1 of 2 cues passed.

    """
  with_example_platform(60, cues, () => {
    write_file("soft.csv", "time_s,heave_mm\n0,0\n0.1,2\n0.2,0\n")
    write_file("sharp.csv", "time_s,heave_mm\n0,0\n0.1,30\n0.2,0\n")
    expect run_command("platform.json cues.json --step 5")
      == CommandResult { exit_code: 1, stdout: expected }
  })
}

test "an effect that moves only between ticks is warned of its window too" with scenarios {
  cues = `
    {"name": "Unseen", "effects": [{"file": "unseen.csv", "start_s": 0.01, "latest_start_s": 1}]}
    `
  expected = """
    PASS Unseen: 3 ticks
      Timings: 50 checked, 0 failed.
      Worst timing: effect 1 (unseen.csv) starts at 0.010 s.
      Warning: effect 1 (unseen.csv) moves only between ticks, so it wasn't checked. Is tick_hz right?
      Warning: effect 1 (unseen.csv) has a window that begins between ticks, so no start on a tick was checked.
      No leg moves.

    1 of 1 cue passed.

    """
  with_example_platform(50, cues, () => {
    write_file("unseen.csv", "time_s,heave_mm\n0.002,0\n0.004,900\n0.006,0\n")
    expect run_command("platform.json cues.json") == CommandResult { stdout: expected }
  })
}
