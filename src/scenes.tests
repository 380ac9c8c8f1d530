// Platforms and cues for tests to generate.
import vectors { vec3 }
import ./cue { Cue, Window }
import ./fixtures { layer_of, upright_platform }
import ./handover
import ./layer { Layer, Percent }
import ./platform { Platform }

pub table Rate | tick_hz: F64 {
  usual        | 10.0
  slow         | 4.0
  uneven       | 12.5
  fast         | 50.0
}

// Times are in steps of half a tick, so that some rows fall between ticks.
pub type Steps = Int where 0 <= it <= 9
pub type Amount = Int where -60 <= it <= 60
pub type Nudge = Int where -9 <= it <= 9

// The axes are surge, sway and heave in millimeters, and then roll, pitch and yaw in tenths of a
// degree.
pub data Row { pause: Steps, axes: [Amount; 6] }
pub data Script { start: Steps, strength: Percent, rows: [Row; 4] }
pub data Scene { strength: Percent, scripts: List<Script> } where 1 <= scripts.size <= 3

// The nudges move the pivot, and each leg's speed and acceleration limits.
pub data Rig { rate: Rate, pivot: [Nudge; 3], speeds: [Nudge; 6], accelerations: [Nudge; 6] }

// No two legs are alike, and all of them lean. The limits allow about the same movement in one
// tick at every rate, so that some cues pass and some fail.
pub fn Rig.platform(self) -> Platform {
  hz = @rate.tick_hz
  var platform = Platform { ..upright_platform(), tick_hz: hz }
  platform.pivot += vec3(F64(@pivot[0]), F64(@pivot[1]), F64(@pivot[2]))
  for index, edit leg in platform.legs {
    n = F64(index)
    leg.base += vec3(n * 47.0 - 130.0, 90.0 - n * 31.0, n)
    leg.cabin.z = n * 3.0 - 7.0
    leg.limits.min_length = 960.0 - n
    leg.limits.max_length = 1050.0 + n
    leg.limits.max_speed = F64(20 + @speeds[index]) * hz
    leg.limits.max_acceleration = F64(15 + @accelerations[index]) * hz * hz
  }

  platform
}

pub fn Script.step_of(self, row: Int) -> Int { row + @rows[..=row].sum(each => each.pause) }

pub fn Row.axis(self, axis: Int) -> F64 {
  F64(@axes[axis]) / if axis < 3 { 1.0 } else { 10.0 }
}

pub fn Rate.seconds(self, steps: Int) -> F64 { F64(steps) / (2.0 * @tick_hz) }

pub fn Script.csv(self, rate: Rate) -> Text {
  var csv = "time_s,surge_mm,sway_mm,heave_mm,roll_deg,pitch_deg,yaw_deg"
  for at, row in @rows {
    csv.add("\n{rate.seconds(@step_of(at))}")
    for axis in 0..6 { csv.add(",{row.axis(axis)}") }
  }

  csv
}

// Names two of a scene's scripts, or one twice.
pub data Joint { earlier: u8, later: u8 }

// Scripts seldom meet by chance, so this has one begin when and where another ends.
pub fn Scene.joined(self, joint: Joint) -> Scene {
  (from, to) = (Int(joint.earlier) % @scripts.size, Int(joint.later) % @scripts.size)
  if from == to { return self }

  // The earlier one is shortened, since a script can't begin after step 18.
  var scene = copy self
  edit earlier = scene.scripts[from]
  earlier.start %= 4
  for edit row in earlier.rows { row.pause %= 4 }
  (end, axes) = (earlier.start + earlier.step_of(3), earlier.rows[3].axes)

  scene.scripts[to].start = end / 2
  scene.scripts[to].rows[0] = Row { pause: end - end / 2, axes }
  scene
}

pub fn Script.hands_over_to(self, later: Script) -> Bool {
  @start + @step_of(3) == later.start + later.step_of(0)
    and @rows[3].axes == later.rows[0].axes
    and @rows[3].axes != [0; 6]
}

pub fn Scene.cue(self, rate: Rate) -> Cue {
  layers = @scripts.map(script => Layer {
    ..layer_of(script.csv(rate)),
    start: rate.seconds(script.start),
    strength: script.strength,
  })

  Cue { name: "generated", layers: handover.mark(layers, rate.tick_hz), strength: @strength }
}

// A script's start is fixed, has this many more ticks to choose from, or follows another's.
pub type Slack = Int where 0 <= it <= 3
pub type Freedom = fixed | window(Slack) | follows(u8)
pub data Plan { scene: Scene, freedoms: [Freedom; 3] }

// Returns the scripts that have windows, each with its slack.
pub fn Plan.windows(self) -> List<(Size, Int)> {
  var windows = List<(Size, Int)>()
  for at in 0..@scene.scripts.size {
    if @freedoms[at] is :window(slack) { windows.push((at, slack)) }
  }

  windows
}

// Returns which of the windows delays a script.
pub fn Plan.window_of(self, script: Int) -> Int? {
  windows = @windows()
  if @freedoms[script] is :follows(n) and not windows.is_empty() { return Int(n) % windows.size }
  windows.find_where(window => window.0 == script)
}

pub fn Plan.cue(self, rate: Rate) -> Cue {
  var cue = @scene.cue(rate)
  cue.windows = @windows().map(((layer, slack)) => Window { layer, start_count: slack + 1 })
  for at, edit layer in cue.layers {
    if @window_of(at) is some(window) { layer.window = window }
  }

  cue
}
