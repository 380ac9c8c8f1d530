// Grades each timing of a cue, without going through all of the cue for each.
//
// Most of a long cue is the same in every timing. So the effects that stay put are measured once,
// as a backdrop. A timing only measures the ticks that its other effects touch, and only visits the
// effects that play there.
import ./cue { Cue }
import ./excerpt { Excerpt, has_same_readings }
import ./handover
import ./input { Positive }
import ./layer { Layer }
import ./motion
import ./nearby { Index, Nearby, is_touched }
import ./passing { are_within, every_tick_passes, tick_passes, timing_passes }
import ./platform { Lengths, Platform }
import ./player { Player }
import ./strain { Share }
import ./timings

// The share is the worst leg's, or 0 if no leg moves.
pub data Grade { fails: Bool, share: Share }

// This is the grade of no ticks, which leaves any other as it is when they're combined.
const at_rest = Grade { fails: false, share: 0.0 }

// Returns the grade of both groups of ticks together.
fn Grade.combined(self, other: Grade) -> Grade {
  Grade {
    fails: @fails or other.fails,
    share: if other.share > @share { other.share } else { @share },
  }
}

fn grade_tick(edit player: Player, neutral_lengths: Lengths, tick: Int) -> Grade {
  proved require identical(neutral_lengths, motion.neutral_lengths(player.platform))

  claim identical(player.platform, old player.platform) and identical(player.cue, old player.cue)
  claim result.fails == not tick_passes(player.platform, player.cue, tick)
  claim result.share == strain.largest_share_at(player.platform, player.cue, tick)

  readings = player.readings_at(tick)
  Grade {
    fails: not are_within(player.platform, readings),
    share: strain.largest_share(player.platform, neutral_lengths, readings),
  }
}

data Peak { tick: Int, share: Share }

// This covers its excerpt's ticks below `tick_count`. The peaks have the largest share first, and
// leave out the ticks at which no leg moves.
type Backdrop { excerpt: Excerpt, tick_count: Int, failing_ticks: List<Int>, peaks: List<Peak> }
  claim every later in 0..@peaks.size {
    every earlier in 0..later { @peaks[earlier].share >= @peaks[later].share }
  }

spec fn Backdrop.is_measured(self, platform: Platform) -> Bool {
  fixed = @excerpt.cue
  (every tick in @failing_ticks {
    0 <= tick < @tick_count and not tick_passes(platform, fixed, tick)
  })
    and (every tick in 0..@tick_count {
      tick_passes(platform, fixed, tick) or @failing_ticks.has(tick)
    })
    and (every peak in @peaks {
      0 <= peak.tick < @tick_count
        and peak.share == strain.largest_share_at(platform, fixed, peak.tick)
    })
    and (every tick in 0..@tick_count {
      strain.largest_share_at(platform, fixed, tick) == 0.0
        or any peak in @peaks { peak.tick == tick }
    })
}

pub fn each_timing(platform: Platform, cue: Cue) -> List<Grade> {
  proved require not cue.windows.is_empty() or handover.are_marked(cue.layers, platform.tick_hz)

  // Each timing has the grade that going through all of its ticks would give.
  claim result.size == timings.count(cue.windows)
  claim every timing, each in result {
    each.fails == not timing_passes(platform, cue, timing)
      and each.share == worst_share(platform, timings.timed_spec(cue, timing, platform.tick_hz))
  }

  count = timings.count(cue.windows)
  longest = timings.most_ticks(cue, platform.tick_hz)
  backdrop = measure_backdrop(platform, staying_put(cue, platform.tick_hz), longest)
  index = Index(cue, platform.tick_hz)
  List.filled_by(count, timing => grade_timing(platform, index, timing, backdrop))
}

// The claims use this. It goes through all of one timing.
pub fn worst_share(platform: Platform, cue: Cue) -> F64 {
  strain.find_worst(platform, cue)?.share else 0.0
}

// The excerpt has just the effects that stay put, with their handovers to each other.
spec fn is_backdrop_of(cue: Cue, fixed: Excerpt, tick_hz: Positive) -> Bool {
  fixed.has_layers_of(cue)
    and handover.are_marked(fixed.cue.layers, tick_hz)
    and every at, layer in cue.layers { fixed.kept.has(at) == (layer.window is none) }
}

fn staying_put(cue: Cue, tick_hz: Positive) -> Excerpt {
  claim is_backdrop_of(cue, result, tick_hz)

  var fixed = Excerpt.matching(cue, layer => layer.window is none)
  fixed.cue.layers = handover.mark(fixed.cue.layers, tick_hz)
  fixed
}

fn measure_backdrop(platform: Platform, excerpt: Excerpt, tick_count: Int) -> Backdrop {
  claim identical(result.excerpt, excerpt) and result.is_measured(platform)

  fixed = excerpt.cue
  neutral_lengths = motion.neutral_lengths(platform)
  var failing_ticks = List<Int>(), peaks = List<Peak>(), player = Player(platform, fixed)
  for tick in 0..tick_count {
    invariant every peak in peaks {
      0 <= peak.tick < tick and peak.share == strain.largest_share_at(platform, fixed, peak.tick)
    }

    grade = grade_tick(edit player, neutral_lengths, tick)
    if grade.fails { failing_ticks.push(tick) }
    if grade.share > 0.0 { peaks.push(Peak { tick, share: grade.share }) }
  }

  peaks.sort_with((a, b) => a.share > b.share)
  Backdrop { excerpt, tick_count, failing_ticks, peaks }
}

fn grade_timing(platform: Platform, index: Index, timing: Int, backdrop: Backdrop) -> Grade {
  spec cue = index.cue
  proved require identical(index.tick_hz, platform.tick_hz)
  proved require not cue.windows.is_empty() or handover.are_marked(cue.layers, platform.tick_hz)
  proved require timing >= 0
  proved require is_backdrop_of(cue, backdrop.excerpt, platform.tick_hz),
    backdrop.is_measured(platform)

  claim result.fails == not timing_passes(platform, cue, timing)
  claim result.share == worst_share(platform, timings.timed_spec(cue, timing, platform.tick_hz))

  nearby = index.nearby(timing)
  untouched = backdrop.grade_without(nearby.touched, nearby.tick_count)
  touched = grade_ticks(platform, nearby.excerpt.cue, nearby.touched)

  spec whole = timings.timed_spec(cue, timing, platform.tick_hz)
  proof the_backdrop_grades_the_rest(platform, cue, whole, backdrop, nearby.touched)
  proof the_excerpt_grades_the_touched(platform, whole, nearby, touched)
  proof the_two_grade_it_all(platform, whole, nearby.touched, untouched, touched)
  untouched.combined(touched)
}

fn grade_ticks(platform: Platform, cue: Cue, ticks: Set<Int>) -> Grade {
  claim result.fails == any tick in ticks { not tick_passes(platform, cue, tick) }
  claim every tick in ticks { strain.largest_share_at(platform, cue, tick) <= result.share }
  claim result.share == 0.0
    or any tick in ticks { strain.largest_share_at(platform, cue, tick) == result.share }

  neutral_lengths = motion.neutral_lengths(platform)
  var grade = at_rest, player = Player(platform, cue)
  for tick in ticks {
    next = grade_tick(edit player, neutral_lengths, tick)
    grade = grade.combined(next)
  }

  grade
}

// Grades the ticks below `end` that aren't touched. Each search stops at the first of them.
fn Backdrop.grade_without(self, touched: Set<Int>, end: Int) -> Grade {
  require end <= @tick_count

  claim result.fails == any tick in @failing_ticks { tick < end and not touched.has(tick) }
  claim every each in @peaks {
    each.tick >= end or touched.has(each.tick) or each.share <= result.share
  }

  claim result.share == 0.0 or any each in @peaks {
    each.tick < end and not touched.has(each.tick) and each.share == result.share
  }

  peak = @peaks.first_where(each => each.tick < end and not touched.has(each.tick))
  Grade {
    fails: @failing_ticks.any(tick => tick < end and not touched.has(tick)),
    share: peak?.share else 0.0,
  }
}

// The rest proves that grading a timing in two parts gives the grade of all of it.

// This is the grade of just these ticks of the cue.
spec fn Grade.is_of(self, platform: Platform, cue: Cue, ticks: Set<Int>) -> Bool {
  @fails == (any tick in ticks { not tick_passes(platform, cue, tick) })
    and (every tick in ticks { strain.largest_share_at(platform, cue, tick) <= @share })
    and (@share == 0.0
      or any tick in ticks { strain.largest_share_at(platform, cue, tick) == @share })
}

// The same, for the cue's other ticks.
spec fn Grade.is_of_all_but(self, platform: Platform, cue: Cue, ticks: Set<Int>) -> Bool {
  end = cue.tick_count(platform.tick_hz)
  @fails == (any tick in 0..end { not ticks.has(tick) and not tick_passes(platform, cue, tick) })
    and (every tick in 0..end {
      ticks.has(tick) or strain.largest_share_at(platform, cue, tick) <= @share
    })
    and (@share == 0.0
      or any tick in 0..end { strain.largest_share_at(platform, cue, tick) == @share })
}

// The two cues have the same effects and strength, but the second may have moved those with
// windows.
spec fn is_timing_of(cue: Cue, whole: Cue, tick_hz: Positive) -> Bool {
  whole.strength == cue.strength
    and whole.layers.size == cue.layers.size
    and handover.are_marked(whole.layers, tick_hz)
    and every at, layer in cue.layers {
      layer.window is not none
        or identical(whole.layers[at], Layer { ..layer, gives_way: whole.layers[at].gives_way })
    }
}

// At a tick that isn't touched, the backdrop has the whole timing's readings.
proof fn the_backdrop_grades_the_rest(
  platform: Platform,
  cue: Cue,
  whole: Cue,
  backdrop: Backdrop,
  touched: Set<Int>,
) {
  spec hz = platform.tick_hz
  spec end = whole.tick_count(hz)

  require is_backdrop_of(cue, backdrop.excerpt, hz), backdrop.is_measured(platform)
  require is_timing_of(cue, whole, hz), end <= backdrop.tick_count
  require every at, layer in whole.layers {
    cue.layers[at].window is none or is_touched(touched, layer, hz)
  }

  claim backdrop.grade_without(touched, end).is_of_all_but(platform, whole, touched)

  fixed = backdrop.excerpt.cue
  prove backdrop.excerpt.is_of(whole, hz)
  prove every tick in 0..end {
    if not touched.has(tick) {
      tick_passes(platform, fixed, tick) == tick_passes(platform, whole, tick)
        and strain.largest_share_at(platform, fixed, tick)
          == strain.largest_share_at(platform, whole, tick)
    }
  } by {
    prove every at, layer in whole.layers {
      cue.layers[at].window is none or not layer.plays_in(tick - 2, tick, hz)
    }

    has_same_readings(backdrop.excerpt, whole, platform, tick)
  }

  grade = backdrop.grade_without(touched, end)
  prove every tick in 0..end {
    touched.has(tick) or strain.largest_share_at(platform, fixed, tick) <= grade.share
  }
}

// At a tick that is, the excerpt has them.
proof fn the_excerpt_grades_the_touched(
  platform: Platform,
  whole: Cue,
  nearby: Nearby,
  grade: Grade,
) {
  spec (excerpt, hz) = (nearby.excerpt.cue, platform.tick_hz)

  require grade.is_of(platform, excerpt, nearby.touched)
  require every tick in nearby.touched {
    tick >= 0 and every needed in tick - 2..tick + 1 {
      identical(excerpt.pose_at(needed, hz), whole.pose_at(needed, hz))
    }
  }

  claim grade.is_of(platform, whole, nearby.touched)

  prove every tick in nearby.touched {
    identical(
      motion.readings_at(platform, excerpt, tick),
      motion.readings_at(platform, whole, tick),
    )
  }

  prove every tick in nearby.touched {
    tick_passes(platform, excerpt, tick) == tick_passes(platform, whole, tick)
      and strain.largest_share_at(platform, excerpt, tick)
        == strain.largest_share_at(platform, whole, tick)
  }
}

// So the two grades cover all of its ticks between them.
proof fn the_two_grade_it_all(
  platform: Platform,
  whole: Cue,
  ticks: Set<Int>,
  untouched: Grade,
  touched: Grade,
) {
  require every tick in ticks { 0 <= tick < whole.tick_count(platform.tick_hz) }
  require untouched.is_of_all_but(platform, whole, ticks), touched.is_of(platform, whole, ticks)

  spec grade = untouched.combined(touched)
  claim grade.fails == not every_tick_passes(platform, whole)
  claim grade.share == worst_share(platform, whole)

  strain.is_the_worst(platform, whole, grade.share)
}
