// Checks every timing of a cue, to find the worst one and the starts that can fail.
import ./cue { Cue, Window }
import ./grade { Grade }
import ./platform { Platform }
import ./timings

// These are delays in ticks, and the span includes both.
pub data Span { first: Int, last: Int }

pub data Survey {
  checked: Int,
  failed: Int,
  worst_timing: Int,
  failing_starts: List<List<Span>>,  // For each window, those that are part of a failing timing.
}

pub fn run(platform: Platform, cue: Cue) -> Survey {
  grades = grade.each_timing(platform, cue)
  Survey {
    checked: grades.size,
    failed: grades.count(each => each.fails),
    worst_timing: find_worst(grades),
    failing_starts: can_fail(cue.windows, grades).map(starts => spans(starts)),
  }
}

// Returns the cue at its worst timing.
pub fn worst_case(platform: Platform, cue: Cue) -> Cue {
  if cue.windows.is_empty() { return cue }
  timings.timed(cue, run(platform, cue).worst_timing, platform.tick_hz)
}

// A tie goes to the first timing. A leg that's barely past a limit can have a share of exactly 1,
// so the shares alone could put a timing that passes ahead of one that fails.
fn find_worst(grades: [Grade]) -> Int {
  var worst = 0
  for timing, each in grades {
    is_worse = if each.fails == grades[worst].fails {
      each.share > grades[worst].share
    } else {
      each.fails
    }

    if is_worse { worst = timing }
  }

  worst
}

// Says for each start of each window whether some timing with that start fails.
fn can_fail(windows: [Window], grades: [Grade]) -> List<List<Bool>> {
  var marks = windows.map(window => List.filled(window.start_count, false))
  for timing, each in grades {
    if not each.fails { continue }
    for at, delay in timings.delays(windows, timing) { marks[at][delay] = true }
  }

  marks
}

fn spans(marks: [Bool]) -> List<Span> {
  var found = List<Span>()
  for delay, is_marked in marks {
    if not is_marked { continue }
    if edit found.last() is some(open) and open.last == delay - 1 {
      open.last = delay
      continue
    }

    found.push(Span { first: delay, last: delay })
  }

  found
}
