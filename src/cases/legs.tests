// Cases about a leg's readings and its limits.
import math { pi }
import server/scenarios { CommandResult, run_command, write_file }
import ../fixtures { upright_platform_json }
import ./common {
  example_platform_json, table_header, with_case, with_example_platform, with_upright_platform,
}

test "a leg's own limits replace the shared ones, unless they're null" with scenarios {
  platform = upright_platform_json
    .replace(`[0, 500, 0]}`, `[0, 500, 0], "limits": {"max_acceleration_mm_s2": 850}}`)
    .replace(
      `[-400, 300, 0]}`,
      `[-400, 300, 0], "limits": {"max_speed_mm_s": 45.5, "max_length_mm": null}}`,
    )
    .replace(`[400, -300, 0]}`, `[400, -300, 0], "limits": {"min_length_mm": 997}}`)
  cues = `
    {"name": "Own limits", "effects": [{"file": "dip.csv"}]}
    `
  expected = """
    FAIL Own limits: 3 findings in 9 ticks
      ticks  seconds      leg  fault                     peak  limit       peak at
      1-3    0.100-0.300    6  too short              995.000  997 mm      0.200 s
      5-6    0.500-0.600    3  too fast                50.000  45.5 mm/s   0.500 s
      6-6    0.600-0.600    2  accelerates too hard  1000.000  850 mm/s^2  0.600 s
      Worst leg: 6, at 166.7% of its inward travel (995.000 mm at 0.200 s).
      Passes if the whole cue is turned down to 60%.

    0 of 1 cue passed.

    """
  with_case(platform, cues, () => {
    write_file("dip.csv", "time_s,heave_mm\n0,0\n0.1,-4\n0.2,-5\n0.3,-4\n0.4,0\n0.5,5\n0.6,0\n")
    expect run_command("platform.json cues.json")
      == CommandResult { exit_code: 1, stdout: expected }
  })
}

test "a leg that's exactly at its limit passes, and one that's 0.001 mm past it fails"
    with scenarios {
  cues = `
    {"name": "At the limit", "effects": [{"file": "at.csv"}]},
    {"name": "Just past it", "effects": [{"file": "past.csv"}]}
    `
  expected = """
    PASS At the limit: 43 ticks
      Worst leg: 1, at 100.0% of its outward travel (1100.000 mm at 2.000 s).

    FAIL Just past it: 6 findings in 43 ticks
      ticks  seconds      leg  fault         peak  limit    peak at
      20-20  2.000-2.000    1  too long  1100.001  1100 mm  2.000 s
      20-20  2.000-2.000    2  too long  1100.001  1100 mm  2.000 s
      20-20  2.000-2.000    3  too long  1100.001  1100 mm  2.000 s
      20-20  2.000-2.000    4  too long  1100.001  1100 mm  2.000 s
      20-20  2.000-2.000    5  too long  1100.001  1100 mm  2.000 s
      20-20  2.000-2.000    6  too long  1100.001  1100 mm  2.000 s
      Worst leg: 1, at 100.1% of its outward travel (1100.001 mm at 2.000 s).
      Passes if the whole cue is turned down to 99%.

    1 of 2 cues passed.

    """
  with_upright_platform(cues, () => {
    write_file("at.csv", "time_s,heave_mm\n0,0\n2,100\n4,0\n")
    write_file("past.csv", "time_s,heave_mm\n0,0\n2,100.001\n4,0\n")
    expect run_command("platform.json cues.json")
      == CommandResult { exit_code: 1, stdout: expected }
  })
}

test "the table has all six axes, about a pivot that's off center" with scenarios {
  platform = example_platform_json
    .replace(`"tick_hz": 50`, `"tick_hz": 12.5`)
    .replace("[0, 0, 1500]", "[40, -25, 1610]")
  cues = `
    {"name": "Six axes", "strength_percent": 80, "effects": [
      {"file": "all.csv"},
      {"file": "turn.csv", "start_s": 0.08, "strength_percent": 50}
    ]}
    `
  expected = """
    {table_header}
    0,0.000000,1853.512,0.000,0.000,1901.619,0.000,0.000,1888.079,0.000,0.000,1862.534,0.000,0.000,1891.712,0.000,0.000,1869.149,0.000,0.000
    1,0.080000,1986.663,1664.386,20804.821,1920.175,231.950,2899.371,1916.919,360.500,4506.244,1734.922,-1595.147,-19939.331,1958.832,838.998,10487.480,1823.773,-567.200,-7090.006
    2,0.160000,2097.734,1388.389,-3449.954,1964.702,556.599,4058.118,1926.869,124.369,-2951.631,1633.927,-1262.436,4158.881,2007.811,612.247,-2834.388,1804.903,-235.869,4141.639
    3,0.240000,2076.392,-266.771,-20689.498,1936.707,-349.948,-11331.842,1941.832,187.048,783.486,1654.454,256.583,18987.734,2009.058,15.580,-7458.338,1798.186,-83.958,1898.888
    4,0.320000,1853.512,-2786.004,-31490.424,1901.619,-438.600,-1108.153,1888.079,-671.917,-10737.057,1862.534,2601.000,29305.216,1891.712,-1466.826,-18530.083,1869.149,887.028,12137.332
    5,0.400000,1853.512,0.000,34825.055,1901.619,0.000,5482.506,1888.079,0.000,8398.958,1862.534,0.000,-32512.499,1891.712,0.000,18335.328,1869.149,0.000,-11087.853
    6,0.480000,1853.512,0.000,0.000,1901.619,0.000,0.000,1888.079,0.000,0.000,1862.534,0.000,0.000,1891.712,0.000,0.000,1869.149,0.000,0.000

    """
  with_case(platform, cues, () => {
    write_file(
      "all.csv",
      "time_s,surge_mm,sway_mm,heave_mm,roll_deg,pitch_deg,yaw_deg\n0,0,0,0,0,0,0\n0.2,60,-40,30,8,-12,20\n0.32,0,0,0,0,0,0\n",
    )
    write_file("turn.csv", "yaw_deg,time_s\n0,0\n-6,0.08\n0,0.16\n")
    expect run_command("platform.json cues.json --table 'Six axes'")
      == CommandResult { stdout: expected }
  })
}

test "at 1,000 Hz a gentle swell fails from rounding at three decimals, and passes at six"
    with scenarios {
  (decimals, exit_code) = each((3, 1), (6, 0))
  var csv = "time_s,heave_mm,roll_deg\n"
  for tick in 0..=2000 {
    size = (pi * F64(tick) / 2000.0).sin().powi(2)
    csv.add("{F64(tick) / 1000.0},{(20.0 * size).to_fixed(decimals)},{size.to_fixed(decimals)}\n")
  }

  with_example_platform(1000, `{"name": "Swell", "effects": [{"file": "swell.csv"}]}`, () => {
    write_file("swell.csv", csv)
    expect run_command("platform.json cues.json").exit_code == exit_code
  })
}
