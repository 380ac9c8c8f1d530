// Cases about suggested strengths, and --step.
import server/scenarios { CommandResult, run_command, write_file }
import ./common { bump_csv, swell_csv, table_header, with_example_platform, with_upright_platform }

const turbulence_csv: [u8] = embed "../../example/effects/turbulence.csv"
const touchdown_csv: [u8] = embed "../../example/effects/touchdown.csv"

test "the example's landings are rounded down to steps of 5, with a window or without"
    with scenarios {
  cues = `
    {"name": "Touchdown", "effects": [{"file": "effects/touchdown.csv"}]},
    {"name": "Rough landing", "effects": [
      {"file": "effects/turbulence.csv"},
      {"file": "effects/touchdown.csv", "start_s": 1.9}
    ]},
    {"name": "Any landing", "effects": [
      {"file": "effects/turbulence.csv"},
      {"file": "effects/touchdown.csv", "latest_start_s": 4}
    ]}
    `
  expected = """
    PASS Touchdown: 63 ticks
      Worst leg: 1, at 72.0% of its speed limit (359.994 mm/s at 0.300 s).

    FAIL Rough landing: 4 findings in 203 ticks
      ticks    seconds      leg  fault        peak  limit     peak at
      107-115  2.140-2.300    5  too fast  552.362  500 mm/s  2.220 s
      109-114  2.180-2.280    6  too fast  525.568  500 mm/s  2.240 s
      113-117  2.260-2.340    1  too fast  522.927  500 mm/s  2.300 s
      134-137  2.680-2.740    5  too fast  515.951  500 mm/s  2.700 s
      Worst leg: 5, at 110.5% of its speed limit (552.362 mm/s at 2.220 s).
      Passes if the whole cue is turned down to 90%.
      Passes if only effect 1 (effects/turbulence.csv) is turned down to 75%.
      Passes if only effect 2 (effects/touchdown.csv) is turned down to 80%.

    FAIL Any landing: 2 findings in 203 ticks
      Timings: 201 checked, 72 failed.
      Worst timing: effect 2 (effects/touchdown.csv) starts at 1.180 s.
      ticks  seconds      leg  fault        peak  limit     peak at
      70-77  1.400-1.540    1  too fast  578.641  500 mm/s  1.480 s
      70-78  1.400-1.560    2  too fast  608.277  500 mm/s  1.480 s
      Worst leg: 2, at 121.7% of its speed limit (608.277 mm/s at 1.480 s).
      Can fail if effect 2 (effects/touchdown.csv) starts at 0.020-0.080 s.
      Can fail if effect 2 (effects/touchdown.csv) starts at 0.700-1.360 s.
      Can fail if effect 2 (effects/touchdown.csv) starts at 1.560-2.220 s.
      Passes if the whole cue is turned down to 80%.
      Passes if only effect 1 (effects/turbulence.csv) is turned down to 60%.
      Passes if only effect 2 (effects/touchdown.csv) is turned down to 65%.

    1 of 3 cues passed.

    """
  with_example_platform(50, cues, () => {
    write_file("effects/turbulence.csv", turbulence_csv)
    write_file("effects/touchdown.csv", touchdown_csv)
    expect run_command("platform.json cues.json --step 5")
      == CommandResult { exit_code: 1, stdout: expected }
  })
}

test "strengths in the sheet needn't be on the steps" with scenarios {
  cues = `
    {"name": "Off the steps and passing", "strength_percent": 73, "effects": [
      {"file": "high.csv"}
    ]},
    {"name": "Off the steps and failing", "strength_percent": 74, "effects": [
      {"file": "high.csv"}
    ]},
    {"name": "With a bump", "effects": [
      {"file": "high.csv", "strength_percent": 67},
      {"file": "bump.csv", "start_s": 1.8, "strength_percent": 95}
    ]}
    `
  expected = """
    PASS Off the steps and passing: 43 ticks
      Worst leg: 3, at 99.4% of its outward travel (2048.400 mm at 2.000 s).

    FAIL Off the steps and failing: 6 findings in 43 ticks
      ticks  seconds      leg  fault         peak  limit    peak at
      20-20  2.000-2.000    1  too long  2052.046  2050 mm  2.000 s
      20-20  2.000-2.000    2  too long  2052.047  2050 mm  2.000 s
      20-20  2.000-2.000    3  too long  2052.106  2050 mm  2.000 s
      20-20  2.000-2.000    4  too long  2052.106  2050 mm  2.000 s
      20-20  2.000-2.000    5  too long  2052.047  2050 mm  2.000 s
      20-20  2.000-2.000    6  too long  2052.046  2050 mm  2.000 s
      Worst leg: 3, at 100.8% of its outward travel (2052.106 mm at 2.000 s).
      Passes if the whole cue is turned down to 70%.

    FAIL With a bump: 6 findings in 43 ticks
      ticks  seconds      leg  fault         peak  limit    peak at
      20-20  2.000-2.000    1  too long  2059.639  2050 mm  2.000 s
      20-20  2.000-2.000    2  too long  2059.640  2050 mm  2.000 s
      20-20  2.000-2.000    3  too long  2059.698  2050 mm  2.000 s
      20-20  2.000-2.000    4  too long  2059.698  2050 mm  2.000 s
      20-20  2.000-2.000    5  too long  2059.640  2050 mm  2.000 s
      20-20  2.000-2.000    6  too long  2059.639  2050 mm  2.000 s
      Worst leg: 3, at 103.6% of its outward travel (2059.698 mm at 2.000 s).
      Passes if the whole cue is turned down to 90%.
      Passes if only effect 1 (high.csv) is turned down to 60%.
      Passes if only effect 2 (bump.csv) is turned down to 60%.

    1 of 3 cues passed.

    """
  with_example_platform(10, cues, () => {
    write_file("high.csv", "time_s,heave_mm\n0,0\n2,420\n4,0\n")
    write_file("bump.csv", bump_csv)
    expect run_command("platform.json cues.json --step 10")
      == CommandResult { exit_code: 1, stdout: expected }
  })
}

test "a step needn't divide 100" with scenarios {
  cues = `
    {"name": "Two jolts", "effects": [
      {"file": "small.csv", "start_s": 0.15, "strength_percent": 60},
      {"file": "small.csv", "latest_start_s": 0.25, "strength_percent": 50}
    ]}
    `
  expected = """
    FAIL Two jolts: 6 findings in 18 ticks
      Timings: 16 checked, 1 failed.
      Worst timing: effect 2 (small.csv) starts at 0.150 s.
      ticks  seconds      leg  fault                     peak  limit        peak at
      13-13  0.217-0.217    1  accelerates too hard  6663.559  6000 mm/s^2  0.217 s
      13-13  0.217-0.217    2  accelerates too hard  6663.550  6000 mm/s^2  0.217 s
      13-13  0.217-0.217    3  accelerates too hard  6663.302  6000 mm/s^2  0.217 s
      13-13  0.217-0.217    4  accelerates too hard  6663.302  6000 mm/s^2  0.217 s
      13-13  0.217-0.217    5  accelerates too hard  6663.550  6000 mm/s^2  0.217 s
      13-13  0.217-0.217    6  accelerates too hard  6663.559  6000 mm/s^2  0.217 s
      Worst leg: 1, at 111.1% of its acceleration limit (6663.559 mm/s^2 at 0.217 s).
      Can fail if effect 2 (small.csv) starts at 0.150-0.150 s.
      Passes if the whole cue is turned down to 84%.
      Passes if only effect 1 (small.csv) is turned down to 49%.
      Passes if only effect 2 (small.csv) is turned down to 35%.

    0 of 1 cue passed.

    """
  with_example_platform(60, cues, () => {
    write_file("small.csv", "time_s,heave_mm\n0,0\n0.05,3\n0.1,0\n")
    expect run_command("platform.json cues.json --step 7")
      == CommandResult { exit_code: 1, stdout: expected }
  })
}

test "a suggestion that's rounded down to 0% is left out" with scenarios {
  cues = `
    {"name": "None left", "effects": [{"file": "huge.csv"}]},
    {"name": "Only the effect", "effects": [{"file": "huge.csv"}], "strength_percent": 10},
    {"name": "One left out", "effects": [
      {"file": "high.csv", "strength_percent": 71},
      {"file": "high.csv"}
    ]}
    `
  expected = """
    FAIL None left: 6 findings in 43 ticks
      ticks  seconds       leg  fault          peak  limit     peak at
      1-39   1.000-39.000    1  too long  10544.283  2050 mm  20.000 s
      1-39   1.000-39.000    2  too long  10544.283  2050 mm  20.000 s
      1-39   1.000-39.000    3  too long  10544.294  2050 mm  20.000 s
      1-39   1.000-39.000    4  too long  10544.294  2050 mm  20.000 s
      1-39   1.000-39.000    5  too long  10544.283  2050 mm  20.000 s
      1-39   1.000-39.000    6  too long  10544.283  2050 mm  20.000 s
      Worst leg: 3, at 3291.6% of its outward travel (10544.294 mm at 20.000 s).
      No lower strength passes, in steps of 5%.

    FAIL Only the effect: 6 findings in 43 ticks
      ticks  seconds       leg  fault         peak  limit     peak at
      7-33   7.000-33.000    1  too long  2586.870  2050 mm  20.000 s
      7-33   7.000-33.000    2  too long  2586.871  2050 mm  20.000 s
      7-33   7.000-33.000    3  too long  2586.917  2050 mm  20.000 s
      7-33   7.000-33.000    4  too long  2586.917  2050 mm  20.000 s
      7-33   7.000-33.000    5  too long  2586.871  2050 mm  20.000 s
      7-33   7.000-33.000    6  too long  2586.870  2050 mm  20.000 s
      Worst leg: 3, at 301.7% of its outward travel (2586.917 mm at 20.000 s).
      Passes if only effect 1 (huge.csv) is turned down to 30%.

    FAIL One left out: 6 findings in 7 ticks
      ticks  seconds      leg  fault         peak  limit    peak at
      1-3    1.000-3.000    1  too long  2419.154  2050 mm  2.000 s
      1-3    1.000-3.000    2  too long  2419.156  2050 mm  2.000 s
      1-3    1.000-3.000    3  too long  2419.205  2050 mm  2.000 s
      1-3    1.000-3.000    4  too long  2419.205  2050 mm  2.000 s
      1-3    1.000-3.000    5  too long  2419.156  2050 mm  2.000 s
      1-3    1.000-3.000    6  too long  2419.154  2050 mm  2.000 s
      Worst leg: 3, at 238.7% of its outward travel (2419.205 mm at 2.000 s).
      Passes if the whole cue is turned down to 40%.

    0 of 3 cues passed.

    """
  with_example_platform(1, cues, () => {
    write_file("huge.csv", "time_s,heave_mm\n0,0\n20,9000\n40,0\n")
    write_file("high.csv", "time_s,heave_mm\n0,0\n2,420\n4,0\n")
    expect run_command("platform.json cues.json --step 5")
      == CommandResult { exit_code: 1, stdout: expected }
  })
}

test "a step of 1 words the report as no step does" with scenarios {
  cues = `
    {"name": "Huge", "effects": [{"file": "huge.csv"}]},
    {"name": "Vast", "effects": [{"file": "vast.csv"}]}
    `
  expected = """
    FAIL Huge: 6 findings in 43 ticks
      ticks  seconds       leg  fault          peak  limit     peak at
      1-39   1.000-39.000    1  too long  10544.283  2050 mm  20.000 s
      1-39   1.000-39.000    2  too long  10544.283  2050 mm  20.000 s
      1-39   1.000-39.000    3  too long  10544.294  2050 mm  20.000 s
      1-39   1.000-39.000    4  too long  10544.294  2050 mm  20.000 s
      1-39   1.000-39.000    5  too long  10544.283  2050 mm  20.000 s
      1-39   1.000-39.000    6  too long  10544.283  2050 mm  20.000 s
      Worst leg: 3, at 3291.6% of its outward travel (10544.294 mm at 20.000 s).
      Passes if the whole cue is turned down to 3%.

    FAIL Vast: 18 findings in 5 ticks
      ticks  seconds      leg  fault                       peak  limit        peak at
      1-1    1.000-1.000    1  too long               91505.092  2050 mm      1.000 s
      1-2    1.000-2.000    1  too fast               89721.306  500 mm/s     1.000 s
      1-3    1.000-3.000    1  accelerates too hard  179442.611  6000 mm/s^2  2.000 s
      1-1    1.000-1.000    2  too long               91505.092  2050 mm      1.000 s
      1-2    1.000-2.000    2  too fast               89721.303  500 mm/s     1.000 s
      1-3    1.000-3.000    2  accelerates too hard  179442.607  6000 mm/s^2  2.000 s
      1-1    1.000-1.000    3  too long               91505.094  2050 mm      1.000 s
      1-2    1.000-2.000    3  too fast               89721.238  500 mm/s     1.000 s
      1-3    1.000-3.000    3  accelerates too hard  179442.476  6000 mm/s^2  2.000 s
      1-1    1.000-1.000    4  too long               91505.094  2050 mm      1.000 s
      1-2    1.000-2.000    4  too fast               89721.238  500 mm/s     1.000 s
      1-3    1.000-3.000    4  accelerates too hard  179442.476  6000 mm/s^2  2.000 s
      1-1    1.000-1.000    5  too long               91505.092  2050 mm      1.000 s
      1-2    1.000-2.000    5  too fast               89721.303  500 mm/s     1.000 s
      1-3    1.000-3.000    5  accelerates too hard  179442.607  6000 mm/s^2  2.000 s
      1-1    1.000-1.000    6  too long               91505.092  2050 mm      1.000 s
      1-2    1.000-2.000    6  too fast               89721.306  500 mm/s     1.000 s
      1-3    1.000-3.000    6  accelerates too hard  179442.611  6000 mm/s^2  2.000 s
      Worst leg: 3, at 33711.4% of its outward travel (91505.094 mm at 1.000 s).
      No lower strength passes, down to 1%.

    0 of 2 cues passed.

    """
  with_example_platform(1, cues, () => {
    write_file("huge.csv", "time_s,heave_mm\n0,0\n20,9000\n40,0\n")
    write_file("vast.csv", "time_s,heave_mm\n0,0\n1,90000\n2,0\n")
    expect run_command("platform.json cues.json --step 1")
      == CommandResult { exit_code: 1, stdout: expected }
  })
}

test "the table is printed as before with a step" with scenarios {
  cues = `
    {"name": "Any start", "effects": [
      {"file": "swell.csv"},
      {"file": "bump.csv", "latest_start_s": 0.4}
    ]}
    `
  expected = """
    {table_header}
    0,0.000000,1783.787,0.000,0.000,1783.789,0.000,0.000,1783.855,0.000,0.000,1783.855,0.000,0.000,1783.789,0.000,0.000,1783.787,0.000,0.000
    1,0.100000,1783.787,0.000,0.000,1783.789,0.000,0.000,1783.855,0.000,0.000,1783.855,0.000,0.000,1783.789,0.000,0.000,1783.787,0.000,0.000
    2,0.200000,1783.787,0.000,0.000,1783.789,0.000,0.000,1783.855,0.000,0.000,1783.855,0.000,0.000,1783.789,0.000,0.000,1783.787,0.000,0.000
    3,0.300000,1830.279,464.920,4649.197,1830.281,464.919,4649.191,1830.346,464.902,4649.022,1830.346,464.902,4649.022,1830.281,464.919,4649.191,1830.279,464.920,4649.197
    4,0.400000,1877.231,469.520,46.004,1877.233,469.520,46.004,1877.296,469.503,46.011,1877.296,469.503,46.011,1877.233,469.520,46.004,1877.231,469.520,46.004
    5,0.500000,1860.106,-171.245,-6407.650,1860.108,-171.245,-6407.643,1860.172,-171.239,-6407.422,1860.172,-171.239,-6407.422,1860.108,-171.245,-6407.643,1860.106,-171.245,-6407.650
    6,0.600000,1843.039,-170.666,5.792,1843.042,-170.666,5.792,1843.106,-170.660,5.793,1843.106,-170.660,5.793,1843.042,-170.666,5.792,1843.039,-170.666,5.792
    7,0.700000,1813.317,-297.222,-1265.564,1813.319,-297.222,-1265.562,1813.385,-297.211,-1265.516,1813.385,-297.211,-1265.516,1813.319,-297.222,-1265.562,1813.317,-297.222,-1265.564
    8,0.800000,1783.787,-295.307,19.151,1783.789,-295.307,19.151,1783.855,-295.296,19.154,1783.855,-295.296,19.154,1783.789,-295.307,19.151,1783.787,-295.307,19.151
    9,0.900000,1783.787,0.000,2953.070,1783.789,0.000,2953.067,1783.855,0.000,2952.958,1783.855,0.000,2952.958,1783.789,0.000,2953.067,1783.787,0.000,2953.070
    10,1.000000,1783.787,0.000,0.000,1783.789,0.000,0.000,1783.855,0.000,0.000,1783.855,0.000,0.000,1783.789,0.000,0.000,1783.787,0.000,0.000
    11,1.100000,1750.284,-335.024,-3350.244,1750.286,-335.024,-3350.240,1750.354,-335.011,-3350.112,1750.354,-335.011,-3350.112,1750.286,-335.024,-3350.240,1750.284,-335.024,-3350.244
    12,1.200000,1717.060,-332.243,27.816,1717.062,-332.242,27.817,1717.131,-332.229,27.820,1717.131,-332.229,27.820,1717.062,-332.242,27.817,1717.060,-332.243,27.816
    13,1.300000,1733.636,165.764,4980.064,1733.638,165.763,4980.058,1733.707,165.757,4979.860,1733.707,165.757,4979.860,1733.638,165.763,4980.058,1733.636,165.764,4980.064
    14,1.400000,1750.284,166.479,7.155,1750.286,166.479,7.155,1750.354,166.472,7.156,1750.354,166.472,7.156,1750.286,166.479,7.155,1750.284,166.479,7.155
    15,1.500000,1767.002,167.174,6.952,1767.004,167.174,6.952,1767.071,167.168,6.953,1767.071,167.168,6.953,1767.004,167.174,6.952,1767.002,167.174,6.952
    16,1.600000,1783.787,167.850,6.757,1783.789,167.850,6.757,1783.855,167.844,6.758,1783.855,167.844,6.758,1783.789,167.850,6.757,1783.787,167.850,6.757
    17,1.700000,1783.787,0.000,-1678.501,1783.789,0.000,-1678.499,1783.855,0.000,-1678.435,1783.855,0.000,-1678.435,1783.789,0.000,-1678.499,1783.787,0.000,-1678.501
    18,1.800000,1783.787,0.000,0.000,1783.789,0.000,0.000,1783.855,0.000,0.000,1783.855,0.000,0.000,1783.789,0.000,0.000,1783.787,0.000,0.000

    """
  with_example_platform(10, cues, () => {
    write_file("swell.csv", swell_csv)
    write_file("bump.csv", bump_csv)
    expect run_command("platform.json cues.json --step 50 --table 'Any start'")
      == CommandResult { stdout: expected }
  })
}

test "a step of 0 or 51 is refused" with scenarios {
  with_example_platform(10, `{"name": "Bump", "effects": [{"file": "bump.csv"}]}`, () => {
    write_file("bump.csv", bump_csv)
    result = run_command("platform.json cues.json --step {each(0, 51)}")
    expect result.exit_code == 2 and result.stdout == "" and result.stderr.contains("--step")
  })
}

test "an effect that cancels another is suggested only if one of the steps passes" with scenarios {
  cues = `
    {"name": "No step cancels", "effects": [{"file": "fall.csv"}, {"file": "rise.csv"}]},
    {"name": "A step cancels", "effects": [{"file": "deep.csv"}, {"file": "lift.csv"}]}
    `
  expected = """
    FAIL No step cancels: 12 findings in 83 ticks
      ticks  seconds      leg  fault                     peak  limit        peak at
      11-69  1.100-6.900    1  too long              1399.000  1100 mm      4.000 s
      11-69  1.100-6.900    2  too long              1399.000  1100 mm      4.000 s
      11-69  1.100-6.900    3  too long              1399.000  1100 mm      4.000 s
      11-69  1.100-6.900    4  too long              1399.000  1100 mm      4.000 s
      11-69  1.100-6.900    5  too long              1399.000  1100 mm      4.000 s
      11-69  1.100-6.900    6  too long              1399.000  1100 mm      4.000 s
      41-41  4.100-4.100    1  accelerates too hard  1995.000  1500 mm/s^2  4.100 s
      41-41  4.100-4.100    2  accelerates too hard  1995.000  1500 mm/s^2  4.100 s
      41-41  4.100-4.100    3  accelerates too hard  1995.000  1500 mm/s^2  4.100 s
      41-41  4.100-4.100    4  accelerates too hard  1995.000  1500 mm/s^2  4.100 s
      41-41  4.100-4.100    5  accelerates too hard  1995.000  1500 mm/s^2  4.100 s
      41-41  4.100-4.100    6  accelerates too hard  1995.000  1500 mm/s^2  4.100 s
      Worst leg: 1, at 399.0% of its outward travel (1399.000 mm at 4.000 s).
      Passes if the whole cue is turned down to 25%.

    FAIL A step cancels: 6 findings in 83 ticks
      ticks  seconds      leg  fault         peak  limit    peak at
      27-53  2.700-5.300    1  too long  1150.000  1100 mm  4.000 s
      27-53  2.700-5.300    2  too long  1150.000  1100 mm  4.000 s
      27-53  2.700-5.300    3  too long  1150.000  1100 mm  4.000 s
      27-53  2.700-5.300    4  too long  1150.000  1100 mm  4.000 s
      27-53  2.700-5.300    5  too long  1150.000  1100 mm  4.000 s
      27-53  2.700-5.300    6  too long  1150.000  1100 mm  4.000 s
      Worst leg: 1, at 150.0% of its outward travel (1150.000 mm at 4.000 s).
      Passes if the whole cue is turned down to 50%.
      Passes if only effect 2 (lift.csv) is turned down to 75%.

    0 of 2 cues passed.

    """
  with_upright_platform(cues, () => {
    write_file("fall.csv", "time_s,heave_mm\n0,0\n4,-601\n8,0\n")
    write_file("rise.csv", "time_s,heave_mm\n0,0\n4,1000\n8,0\n")
    write_file("deep.csv", "time_s,heave_mm\n0,0\n4,-300\n8,0\n")
    write_file("lift.csv", "time_s,heave_mm\n0,0\n4,450\n8,0\n")
    expect run_command("platform.json cues.json --step 25")
      == CommandResult { exit_code: 1, stdout: expected }
  })
}
