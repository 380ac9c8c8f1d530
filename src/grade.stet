// Grades each timing of a cue, without going through all of the cue for each.
//
// Most of a long cue is the same in every timing. So the effects that stay put are measured once,
// as a backdrop. A timing only measures the ticks that its other effects touch, and only visits the
// effects that play there.
import ./cue { Cue }
import ./excerpt { Excerpt, has_same_readings }
import ./handover
import ./input { Positive }
import ./layer { Layer }
import ./motion
import ./nearby { Index, Nearby }
import ./passing { are_within, tick_passes, timing_passes }
import ./platform { Platform }
import ./player { Player }
import ./strain { Share }
import ./timings

// The share is the worst leg's, or 0 if no leg moves.
pub data Grade { fails: Bool, share: Share }

data Peak { tick: Int, share: Share }

// This covers its excerpt's ticks below `tick_count`. The peaks have the largest share first, and
// leave out the ticks at which no leg moves.
type Backdrop { excerpt: Excerpt, tick_count: Int, failing_ticks: List<Int>, peaks: List<Peak> }
  claim every later in 0..@peaks.size {
    every earlier in 0..later { @peaks[earlier].share >= @peaks[later].share }
  }

spec fn Backdrop.is_measured(self, platform: Platform) -> Bool {
  fixed = @excerpt.cue
  (every tick in @failing_ticks {
    0 <= tick < @tick_count and not tick_passes(platform, fixed, tick)
  })
    and (every tick in 0..@tick_count {
      tick_passes(platform, fixed, tick) or @failing_ticks.has(tick)
    })
    and (every peak in @peaks {
      0 <= peak.tick < @tick_count
        and peak.share == strain.largest_share_at(platform, fixed, peak.tick)
    })
    and (every tick in 0..@tick_count {
      strain.largest_share_at(platform, fixed, tick) == 0.0
        or any peak in @peaks { peak.tick == tick }
    })
}

pub fn each_timing(platform: Platform, cue: Cue) -> List<Grade> {
  proved require not cue.windows.is_empty() or handover.are_marked(cue.layers, platform.tick_hz)

  // Each timing has the grade that going through all of its ticks would give.
  claim result.size == timings.count(cue.windows)
  claim every timing, each in result {
    each.fails == not timing_passes(platform, cue, timing)
      and each.share == worst_share(platform, timings.played(cue, timing, platform.tick_hz))
  }

  count = timings.count(cue.windows)
  longest = timings.most_ticks(cue, platform.tick_hz)
  backdrop = measure_backdrop(platform, staying_put(cue, platform.tick_hz), longest)
  index = Index(cue, platform.tick_hz)
  List.filled_by(count, timing => grade_timing(platform, index, timing, backdrop))
}

// The claims use this. It goes through all of one timing.
pub fn worst_share(platform: Platform, played: Cue) -> F64 {
  strain.find_worst(platform, played)?.share else 0.0
}

// The excerpt has just the effects that stay put, with their handovers to each other.
spec fn is_backdrop_of(cue: Cue, fixed: Excerpt, tick_hz: Positive) -> Bool {
  fixed.has_layers_of(cue)
    and handover.are_marked(fixed.cue.layers, tick_hz)
    and every at, layer in cue.layers { fixed.kept.has(at) == (layer.window is none) }
}

fn staying_put(cue: Cue, tick_hz: Positive) -> Excerpt {
  claim is_backdrop_of(cue, result, tick_hz)

  var fixed = Excerpt.matching(cue, layer => layer.window is none)
  fixed.cue.layers = handover.mark(fixed.cue.layers, tick_hz)
  fixed
}

fn measure_backdrop(platform: Platform, excerpt: Excerpt, tick_count: Int) -> Backdrop {
  claim identical(result.excerpt, excerpt) and result.is_measured(platform)

  fixed = excerpt.cue
  neutral_lengths = motion.neutral_lengths(platform)
  var failing_ticks = List<Int>(), peaks = List<Peak>(), player = Player(platform, fixed)
  for tick in 0..tick_count {
    invariant every peak in peaks {
      0 <= peak.tick < tick and peak.share == strain.largest_share_at(platform, fixed, peak.tick)
    }

    readings = player.readings_at(tick)
    passes = are_within(platform, readings)
    share = strain.largest_share(platform, neutral_lengths, readings)
    prove share == strain.largest_share_at(platform, fixed, tick)
    if not passes { failing_ticks.push(tick) }
    if share > 0.0 { peaks.push(Peak { tick, share }) }
  }

  peaks.sort_with((a, b) => a.share > b.share)
  Backdrop { excerpt, tick_count, failing_ticks, peaks }
}

fn grade_timing(platform: Platform, index: Index, timing: Int, backdrop: Backdrop) -> Grade {
  spec cue = index.cue
  proved require identical(index.tick_hz, platform.tick_hz)
  proved require not cue.windows.is_empty() or handover.are_marked(cue.layers, platform.tick_hz)
  proved require timing >= 0
  proved require is_backdrop_of(cue, backdrop.excerpt, platform.tick_hz),
    backdrop.is_measured(platform)

  claim result.fails == not timing_passes(platform, cue, timing)
  claim result.share == worst_share(platform, timings.played(cue, timing, platform.tick_hz))

  Nearby { excerpt, touched, tick_count } = index.nearby(timing)
  spec timed = timings.played(cue, timing, platform.tick_hz)
  spec fixed = backdrop.excerpt.cue
  prove is_timing_of(cue, timed, platform.tick_hz)

  // At a tick that isn't touched, the backdrop has this timing's readings.
  prove every tick in 0..tick_count {
    if not touched.has(tick) {
      tick_passes(platform, fixed, tick) == tick_passes(platform, timed, tick)
        and strain.largest_share_at(platform, fixed, tick)
          == strain.largest_share_at(platform, timed, tick)
    }
  } by {
    backdrop_is_exact(platform, cue, backdrop.excerpt, timed, tick)
  }

  // At a tick that is, the excerpt has them.
  prove every tick in touched {
    identical(
      motion.readings_at(platform, excerpt.cue, tick),
      motion.readings_at(platform, timed, tick),
    )
  }

  prove every tick in touched {
    tick_passes(platform, excerpt.cue, tick) == tick_passes(platform, timed, tick)
      and strain.largest_share_at(platform, excerpt.cue, tick)
        == strain.largest_share_at(platform, timed, tick)
  }

  untouched = backdrop.grade_without(touched, tick_count)
  measured = measure_ticks(platform, excerpt.cue, touched)

  // So the two grades cover all of its ticks between them.
  prove every tick in 0..tick_count {
    touched.has(tick) or strain.largest_share_at(platform, fixed, tick) <= untouched.share
  }

  prove untouched.fails == any tick in 0..tick_count {
    not touched.has(tick) and not tick_passes(platform, timed, tick)
  }

  prove untouched.share == 0.0 or any tick in 0..tick_count {
    strain.largest_share_at(platform, timed, tick) == untouched.share
  }

  prove (untouched.fails or measured.fails)
    == any tick in 0..tick_count { not tick_passes(platform, timed, tick) }
  prove every tick in touched {
    strain.largest_share_at(platform, timed, tick) <= measured.share
  }

  share = if measured.share > untouched.share { measured.share } else { untouched.share }
  proof strain.is_the_worst(platform, timed, share)
  Grade { fails: untouched.fails or measured.fails, share }
}

fn measure_ticks(platform: Platform, cue: Cue, ticks: Set<Int>) -> Grade {
  claim result.fails == any tick in ticks { not tick_passes(platform, cue, tick) }
  claim every tick in ticks { strain.largest_share_at(platform, cue, tick) <= result.share }

  claim result.share == 0.0
    or any tick in ticks { strain.largest_share_at(platform, cue, tick) == result.share }

  neutral_lengths = motion.neutral_lengths(platform)
  var grade = Grade { fails: false, share: 0.0 }, player = Player(platform, cue)
  for tick in ticks {
    readings = player.readings_at(tick)
    passes = are_within(platform, readings)
    share = strain.largest_share(platform, neutral_lengths, readings)
    prove passes == tick_passes(platform, cue, tick)
    prove share == strain.largest_share_at(platform, cue, tick)
    if not passes { grade.fails = true }
    if share > grade.share { grade.share = share }
  }

  grade
}

// Grades the ticks below `end` that aren't touched. Each search stops at the first of them.
fn Backdrop.grade_without(self, touched: Set<Int>, end: Int) -> Grade {
  require end <= @tick_count

  claim result.fails == any tick in @failing_ticks { tick < end and not touched.has(tick) }
  claim every each in @peaks {
    each.tick >= end or touched.has(each.tick) or each.share <= result.share
  }

  claim result.share == 0.0 or any each in @peaks {
    each.tick < end and not touched.has(each.tick) and each.share == result.share
  }

  peak = @peaks.first_where(each => each.tick < end and not touched.has(each.tick))
  Grade {
    fails: @failing_ticks.any(tick => tick < end and not touched.has(tick)),
    share: peak?.share else 0.0,
  }
}

// The two cues have the same effects and strength, but the second may have moved those with
// windows.
spec fn is_timing_of(cue: Cue, timed: Cue, tick_hz: Positive) -> Bool {
  timed.strength == cue.strength
    and timed.layers.size == cue.layers.size
    and handover.are_marked(timed.layers, tick_hz)
    and every at, layer in cue.layers {
      layer.window is not none
        or identical(timed.layers[at], Layer { ..layer, gives_way: timed.layers[at].gives_way })
    }
}

// While the effects that move are silent, a timing has exactly the backdrop's readings.
proof fn backdrop_is_exact(platform: Platform, cue: Cue, fixed: Excerpt, timed: Cue, tick: Int) {
  require is_backdrop_of(cue, fixed, platform.tick_hz)
  require 0 <= tick <= Int.max_value(), is_timing_of(cue, timed, platform.tick_hz)
  require every at, layer in cue.layers {
    layer.window is none or not timed.layers[at].plays_in(tick - 2, tick, platform.tick_hz)
  }

  claim identical(
    motion.readings_at(platform, fixed.cue, tick),
    motion.readings_at(platform, timed, tick),
  )

  has_same_readings(fixed, timed, platform, tick)
}
