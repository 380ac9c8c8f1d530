// Finds the spans of ticks in which a leg breaks a limit.
import ./cue { Cue }
import ./limit { Limit }
import ./motion { Reading }
import ./platform { LegIndex, Limits, Platform, leg_count }

// The span includes both of its ends. The peak is the value furthest past the limit, and the first
// tick that has it.
pub data Finding {
  leg: LegIndex,
  limit: Limit,
  first_tick: Int,
  last_tick: Int,
  peak: F64,
  peak_tick: Int,
}

// Follows one limit of one leg through a cue.
type Watch { leg: LegIndex, limit: Limit, findings: List<Finding> = [] }

// Ticks have to come in order.
fn Watch.observe(edit self, tick: Int, reading: Reading, limits: Limits) {
  if not @limit.is_broken(reading, limits) { return }

  value = @limit.value(reading)
  if edit @findings.last() is some(open) and open.last_tick == tick - 1 {
    open.last_tick = tick
    if @limit.is_beyond(value, open.peak) { (open.peak, open.peak_tick) = (value, tick) }
    return
  }

  @findings.push(Finding {
    leg: @leg,
    limit: @limit,
    first_tick: tick,
    last_tick: tick,
    peak: value,
    peak_tick: tick,
  })
}

// The findings are in order of their first ticks, then of legs, and then of limits.
pub fn find(platform: Platform, cue: Cue) -> List<Finding> {
  var watches = List<Watch>()
  for leg in 0..leg_count {
    for limit in Limit.all { watches.push(Watch { leg, limit }) }
  }

  for tick in 0..cue.tick_count(platform.tick_hz) {
    readings = motion.readings_at(platform, cue, tick)
    for edit watch in watches {
      watch.observe(tick, readings[watch.leg], platform.legs[watch.leg].limits)
    }
  }

  watches.flat_map(watch => watch.findings).sorted_by(finding => finding.first_tick)
}
