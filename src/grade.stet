// Grades each timing of a cue, without going through all of the cue for each.
//
// Most of a long cue is the same in every timing. So the effects that stay put are measured once,
// as a backdrop, and a timing only measures the ticks that its other effects touch.
import ./cue { Cue }
import ./handover
import ./input { Positive }
import ./motion { Reading }
import ./platform { Lengths, Platform, leg_count }
import ./player { Player }
import ./strain
import ./strength
import ./timings

// The share is the worst leg's, or 0 if no leg moves.
pub data Grade { fails: Bool, share: F64 }

data Peak { tick: Int, share: F64 }

// This covers the ticks below `tick_count`. The peaks have the largest share first, and leave out
// the ticks at which no leg moves.
type Backdrop { tick_count: Int, failing_ticks: List<Int>, peaks: List<Peak> }

pub fn each_timing(platform: Platform, cue: Cue) -> List<Grade> {
  count = timings.count(cue.windows)
  longest = timings.timed(cue, count - 1, platform.tick_hz).tick_count(platform.tick_hz)
  backdrop = measure_backdrop(platform, without_moving(cue, platform.tick_hz), longest)
  List.filled_by(count, timing => grade_timing(platform, cue, timing, backdrop))
}

fn without_moving(cue: Cue, tick_hz: Positive) -> Cue {
  layers = cue.layers.filter(layer => layer.window is none)
  Cue { name: cue.name, layers: handover.mark(layers, tick_hz), strength: cue.strength }
}

fn measure_backdrop(platform: Platform, fixed: Cue, tick_count: Int) -> Backdrop {
  neutral_lengths = motion.neutral_lengths(platform)
  var failing_ticks = List<Int>(), peaks = List<Peak>(), player = Player(platform, fixed)
  for tick in 0..tick_count {
    grade = grade_tick(platform, neutral_lengths, player.readings_at(tick), tick)
    if grade.fails { failing_ticks.push(tick) }
    if grade.share > 0.0 { peaks.push(Peak { tick, share: grade.share }) }
  }

  peaks.sort_by(peak => -peak.share)
  Backdrop { tick_count, failing_ticks, peaks }
}

fn grade_timing(platform: Platform, cue: Cue, timing: Int, backdrop: Backdrop) -> Grade {
  timed = timings.timed(cue, timing, platform.tick_hz)
  touched = touched_ticks(cue, timed, platform.tick_hz)
  neutral_lengths = motion.neutral_lengths(platform)

  var grade = backdrop.grade_without(touched, timed.tick_count(platform.tick_hz))
  var player = Player(platform, timed)
  for tick in touched {
    each = grade_tick(platform, neutral_lengths, player.readings_at(tick), tick)
    if each.fails { grade.fails = true }
    if each.share > grade.share { grade.share = each.share }
  }

  grade
}

// An effect has a part in the readings of its own ticks, and of the two after them.
fn touched_ticks(cue: Cue, timed: Cue, tick_hz: Positive) -> Set<Int> {
  var touched = Set<Int>()
  for at, layer in timed.layers {
    if cue.layers[at].window is none { continue }
    for tick in layer.first_tick(tick_hz)..layer.last_tick(tick_hz) + 3 { touched.add(tick) }
  }

  touched
}

// Grades the ticks below `end` that aren't touched. Each search stops at the first of them.
fn Backdrop.grade_without(self, touched: Set<Int>, end: Int) -> Grade {
  require end <= @tick_count

  peak = @peaks.first_where(each => each.tick < end and not touched.has(each.tick))
  Grade {
    fails: @failing_ticks.any(tick => tick < end and not touched.has(tick)),
    share: peak?.share else 0.0,
  }
}

fn grade_tick(
  platform: Platform,
  neutral_lengths: Lengths,
  readings: [Reading; leg_count],
  tick: Int,
) -> Grade {
  Grade {
    fails: not strength.are_within(platform, readings),
    share: strain.find_over(0.0, platform, neutral_lengths, readings, tick)?.share else 0.0,
  }
}
