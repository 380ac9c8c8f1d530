// Finds the spans of ticks in which a leg breaks a limit.
import ./cue { Cue }
import ./limit { Limit, limit_count }
import ./motion { Reading }
import ./platform { LegIndex, Limits, Platform, leg_count }
import ./player { Player }

// The span includes both of its ends. The peak is the value furthest past the limit, and the first
// tick that has it.
pub data Finding {
  leg: LegIndex,
  limit: Limit,
  first_tick: Int,
  last_tick: Int,
  peak: F64,
  peak_tick: Int,
}

pub spec fn Finding.covers(self, leg: Int, limit: Limit, tick: Int) -> Bool {
  @leg == leg and @limit == limit and @first_tick <= tick <= @last_tick
}

// Two findings for the same leg and limit have a tick between them.
pub spec fn are_apart(a: Finding, b: Finding) -> Bool {
  a.leg != b.leg
    or a.limit != b.limit
    or a.last_tick + 1 < b.first_tick
    or b.last_tick + 1 < a.first_tick
}

pub fn is_failing(platform: Platform, cue: Cue, leg: LegIndex, limit: Limit, tick: Int) -> Bool {
  limit.is_broken(motion.readings_at(platform, cue, tick)[leg], platform.legs[leg].limits)
}

// Follows one limit of one leg through a cue.
type Watch { leg: LegIndex, limit: Limit, ticks_seen: Int = 0, findings: List<Finding> = [] }
  claim @ticks_seen >= 0
  claim every each in @findings {
    each.leg == @leg
      and each.limit == @limit
      and 0 <= each.first_tick <= each.last_tick < @ticks_seen
  }
  claim every later in 0..@findings.size {
    every earlier in 0..later {
      @findings[earlier].last_tick + 1 < @findings[later].first_tick
    }
  }

spec fn Watch.covers(self, tick: Int) -> Bool {
  any each in @findings { each.first_tick <= tick <= each.last_tick }
}

// Takes the reading at the next tick.
fn Watch.observe(edit self, reading: Reading, limits: Limits) {
  claim @leg == old @leg and @limit == old @limit and @ticks_seen == old @ticks_seen + 1
  claim every earlier in 0..old @ticks_seen { @covers(earlier) == (old self).covers(earlier) }
  claim @covers(old @ticks_seen) == @limit.is_broken(reading, limits)

  tick = @ticks_seen
  @ticks_seen += 1
  if not @limit.is_broken(reading, limits) { return }

  value = @limit.value(reading)
  if edit @findings.last() is some(open) and open.last_tick == tick - 1 {
    open.last_tick = tick
    if @limit.is_beyond(value, open.peak) { (open.peak, open.peak_tick) = (value, tick) }
    return
  }

  @findings.push(Finding {
    leg: @leg,
    limit: @limit,
    first_tick: tick,
    last_tick: tick,
    peak: value,
    peak_tick: tick,
  })
}

// There's a watch for each limit of each leg, in that order.
spec fn has_each_watch_once(watches: [Watch]) -> Bool {
  watches.size == leg_count * limit_count
    and every at, watch in watches { at == watch.leg * limit_count + Int(watch.limit) }
}

fn watch_cue(platform: Platform, cue: Cue) -> List<Watch> {
  claim has_each_watch_once(result)
  claim every watch in result { watch.ticks_seen == cue.tick_count(platform.tick_hz) }
  claim every watch in result {
    every tick in 0..watch.ticks_seen {
      watch.covers(tick) == is_failing(platform, cue, watch.leg, watch.limit, tick)
    }
  }

  var watches = List<Watch>()
  for leg in 0..leg_count {
    for limit in Limit.all { watches.push(Watch { leg, limit }) }
  }

  var player = Player(platform, cue)
  for tick in 0..cue.tick_count(platform.tick_hz) {
    invariant has_each_watch_once(watches)
    invariant every watch in watches { watch.ticks_seen == tick }

    // So far, each watch's findings cover just its failing ticks.
    invariant every watch in watches {
      every seen in 0..watch.ticks_seen {
        watch.covers(seen) == is_failing(platform, cue, watch.leg, watch.limit, seen)
      }
    }

    readings = player.readings_at(tick)
    for edit watch in watches {
      watch.observe(readings[watch.leg], platform.legs[watch.leg].limits)
    }
  }

  watches
}

spec fn are_all_apart(findings: [Finding]) -> Bool {
  every later in 0..findings.size {
    every earlier in 0..later { are_apart(findings[earlier], findings[later]) }
  }
}

// Puts the watches' findings into one list, without adding or losing any.
fn gather(watches: [Watch]) -> List<Finding> {
  proved require has_each_watch_once(watches)

  claim every each in result {
    any watch in watches {
      any own in watch.findings { identical(own, each) }
    }
  }

  claim every watch in watches {
    every own in watch.findings {
      any each in result { identical(own, each) }
    }
  }

  claim are_all_apart(result)

  var all = List<Finding>()
  for at, watch in watches {
    // What's gathered so far is about other legs or limits than this watch's.
    invariant every each in all { each.leg * limit_count + Int(each.limit) < at }

    all.extend(watch.findings)
  }

  all.sorted_by(finding => finding.first_tick)
}

// The findings are in order of their first ticks, then of legs, and then of limits.
pub fn find(platform: Platform, cue: Cue) -> List<Finding> {
  claim every each in result {
    0 <= each.first_tick <= each.last_tick < cue.tick_count(platform.tick_hz)
  }

  // Every failing tick is in a finding, and no passing tick is.
  claim every leg: LegIndex {
    every limit: Limit {
      every tick in 0..cue.tick_count(platform.tick_hz) {
        is_failing(platform, cue, leg, limit, tick)
          == any each in result { each.covers(leg, limit, tick) }
      }
    }
  }

  // So consecutive failing ticks are in the same finding, and in no other.
  claim are_all_apart(result)

  watches = watch_cue(platform, cue)
  prove every leg: LegIndex {
    every limit: Limit {
      watches[leg * limit_count + Int(limit)].leg == leg
        and watches[leg * limit_count + Int(limit)].limit == limit
    }
  }

  gather(watches)
}
