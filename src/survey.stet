// Checks every timing of a cue, to find the worst one and the starts that can fail.
import ./cue { Cue, Window }
import ./grade { Grade, worst_share }
import ./passing { timing_passes }
import ./platform { Platform }
import ./timings

// These are delays in ticks, and the span includes both.
pub data Span { first: Int, last: Int }

pub data Survey {
  checked: Int,
  failed: Int,
  worst_timing: Int,
  failing_starts: List<List<Span>>,  // For each window, those that are part of a failing timing.
}

pub fn run(platform: Platform, cue: Cue) -> Survey {
  require not cue.windows.is_empty()

  spec count = timings.count(cue.windows)
  claim result.checked == count and 0 <= result.worst_timing < count
  claim result.failed
    == range_list(0, count).count(timing => not timing_passes(platform, cue, timing))
  claim (result.failed == 0) == every timing in 0..count { timing_passes(platform, cue, timing) }

  // The worst timing fails if any does, and of those with its verdict, it's the first with the
  // largest share.
  claim (result.failed == 0) == timing_passes(platform, cue, result.worst_timing)
  claim every timing in 0..count {
    if timing_passes(platform, cue, timing) == (result.failed == 0) {
      (share, largest) = (
        worst_share(platform, timings.timed_spec(cue, timing, platform.tick_hz)),
        worst_share(platform, timings.timed_spec(cue, result.worst_timing, platform.tick_hz)),
      )
      share < largest or (share == largest and timing >= result.worst_timing)
    }
  }

  // A start is in a span exactly when some timing with that start fails, and then in just one.
  claim result.failing_starts.size == cue.windows.size
  claim every at, window in cue.windows { are_apart(result.failing_starts[at], window.start_count) }
  claim every at, window in cue.windows {
    every delay in 0..window.start_count {
      covers(result.failing_starts[at], delay) == any timing in 0..count {
        timings.delays(cue.windows, timing)[at] == delay
          and not timing_passes(platform, cue, timing)
      }
    }
  }

  grades = grade.each_timing(platform, cue)
  proof counts_failures(platform, cue, grades)
  Survey {
    checked: grades.size,
    failed: grades.count(each => each.fails),
    worst_timing: find_worst(grades),
    failing_starts: can_fail(cue.windows, grades).map(starts => spans(starts)),
  }
}

// Returns the cue at its worst timing.
pub fn worst_case(platform: Platform, cue: Cue) -> Cue {
  if cue.windows.is_empty() { return cue }
  timings.timed(cue, run(platform, cue).worst_timing, platform.tick_hz)
}

// A tie goes to the first timing.
fn find_worst(grades: [Grade]) -> Int {
  require grades.size >= 1

  claim 0 <= result < grades.size
  claim every each in grades { not is_worse(each, grades[result]) }
  claim every earlier in 0..result { is_worse(grades[result], grades[earlier]) }

  var worst = 0
  for timing, each in grades {
    if is_worse(each, grades[worst]) { worst = timing }
  }

  worst
}

// A leg that's barely past a limit can have a share of exactly 1, so the shares alone could put a
// timing that passes ahead of one that fails.
fn is_worse(a: Grade, b: Grade) -> Bool {
  if a.fails == b.fails { a.share > b.share } else { a.fails }
}

// Says for each start of each window whether some timing with that start fails.
fn can_fail(windows: [Window], grades: [Grade]) -> List<List<Bool>> {
  claim result.size == windows.size
  claim every at, window in windows { result[at].size == window.start_count }
  claim every at, window in windows {
    every delay in 0..window.start_count {
      result[at][delay] == any timing, each in grades {
        each.fails and timings.delays(windows, timing)[at] == delay
      }
    }
  }

  var marks = windows.map(window => List.filled(window.start_count, false))
  for timing, each in grades {
    if not each.fails { continue }
    for at, delay in timings.delays(windows, timing) { marks[at][delay] = true }
  }

  marks
}

pub spec fn covers(spans: [Span], delay: Int) -> Bool {
  any span in spans { span.first <= delay <= span.last }
}

// The spans rise, with a start between each and the next.
pub spec fn are_apart(spans: [Span], start_count: Int) -> Bool {
  (every span in spans { 0 <= span.first <= span.last < start_count })
    and every later in 1..spans.size { spans[later - 1].last + 1 < spans[later].first }
}

fn spans(marks: [Bool]) -> List<Span> {
  claim are_apart(result, marks.size)
  claim every delay, is_marked in marks { covers(result, delay) == is_marked }

  var found = List<Span>()
  for delay, is_marked in marks {
    if not is_marked { continue }
    if edit found.last() is some(open) and open.last == delay - 1 {
      open.last = delay
      continue
    }

    found.push(Span { first: delay, last: delay })
  }

  found
}

proof fn counts_failures(platform: Platform, cue: Cue, grades: [Grade]) {
  require every timing, each in grades { each.fails == not timing_passes(platform, cue, timing) }

  claim grades.count(each => each.fails)
    == range_list(0, grades.size).count(timing => not timing_passes(platform, cue, timing))

  if grades.size > 0 { counts_failures(platform, cue, grades[..grades.size - 1]) }
}
