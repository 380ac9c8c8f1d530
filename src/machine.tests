// Sets up a simulated machine, for the tests that run the real main.
import server/scenarios { write_file }
import ./fixtures { sheet_json }
import ./main

// Runs a test's commands on a machine that has just this platform, in platform.json.
pub fn with_platform(json: [u8], scene: fn()) {
  scenarios.run(main.main, autostart: false, () => {
    write_file("platform.json", json)
    scene()
  })
}

pub fn write_sheet(path: Str, cues: Str) { write_file(path, sheet_json(cues)) }
