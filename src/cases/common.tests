// The tests in this folder run the real main on cases whose output the owner gave. Each file has
// one subject, and this one has what they share.
import ../fixtures { upright_platform_json }
import ../machine { with_platform, write_sheet }

pub const example_platform_json: [u8] = embed "../../example/platform.json"

pub const bump_csv = "time_s,heave_mm\n0,0\n0.1,20\n0.2,40\n0.3,20\n0.4,0\n"
pub const swell_csv = "time_s,heave_mm\n0,0\n0.2,0\n0.4,70\n0.6,70\n0.8,0\n1,0\n1.2,-80\n1.6,0\n"

pub const table_header = "tick,time_s"
  + ",leg1_length_mm,leg1_speed_mm_s,leg1_acceleration_mm_s2"
  + ",leg2_length_mm,leg2_speed_mm_s,leg2_acceleration_mm_s2"
  + ",leg3_length_mm,leg3_speed_mm_s,leg3_acceleration_mm_s2"
  + ",leg4_length_mm,leg4_speed_mm_s,leg4_acceleration_mm_s2"
  + ",leg5_length_mm,leg5_speed_mm_s,leg5_acceleration_mm_s2"
  + ",leg6_length_mm,leg6_speed_mm_s,leg6_acceleration_mm_s2"

// Runs a test's commands beside platform.json, and a sheet of these cues in cues.json.
pub fn with_case(platform_json: [u8], cues: Str, scene: fn()) {
  with_platform(platform_json, () => {
    write_sheet("cues.json", cues)
    scene()
  })
}

pub fn with_example_platform(tick_hz: Int, cues: Str, scene: fn()) {
  with_case(example_platform_json.replace(`"tick_hz": 50`, "\"tick_hz\": {tick_hz}"), cues, scene)
}

pub fn with_upright_platform(cues: Str, scene: fn()) {
  with_case(upright_platform_json, cues, scene)
}
