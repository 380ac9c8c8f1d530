// All that the checker has to say about one cue.
import ./cue { Cue }
import ./findings { Finding }
import ./grade
import ./limit { Limit, is_within }
import ./motion
import ./passing { every_tick_passes, tick_passes, timing_passes }
import ./platform { LegIndex, Platform }
import ./strain { Strain }
import ./strength { Step, Suggestion }
import ./survey { Survey }
import ./timings { timed }

pub data Verdict {
  survey: Survey?,  // A cue with no window has none.
  shown: Cue,       // This is the worst timing, which the findings and the worst leg are about.
  findings: List<Finding>,
  worst: Strain?,
  step: Step,  // Each suggested strength is a multiple of this.
  suggestions: List<Suggestion>,
}

pub fn Verdict.passes(self) -> Bool { @findings.is_empty() }

spec fn has_no_fault(platform: Platform, cue: Cue) -> Bool {
  every tick in 0..cue.tick_count(platform.tick_hz) {
    every leg: LegIndex {
      every limit: Limit { not findings.is_failing(platform, cue, leg, limit, tick) }
    }
  }
}

pub fn check(platform: Platform, cue: Cue, step: Step = 1) -> Verdict {
  spec hz = platform.tick_hz
  claim identical(result.shown, survey.worst_case(platform, cue))
  claim identical(result.shown, timed(cue, result.survey?.worst_timing else 0, hz))
  claim if cue.windows.is_empty() {
    result.survey is none and identical(result.shown, cue)
  } else {
    result.survey == survey.run(platform, cue)
  }

  claim identical(result.findings, findings.find(platform, result.shown))
  claim identical(result.worst, strain.find_worst(platform, result.shown))
  claim result.passes()
    or (result.worst is some(worst_strain)
      and result.suggestions == strength.suggest(
        platform,
        cue,
        worst_strain.tick,
        result.survey?.worst_timing else 0,
        step,
      ))

  // A cue passes exactly when every leg is within all of its limits at every tick of every timing.
  claim result.passes() == every timing in 0..timings.count(cue.windows) {
    has_no_fault(platform, timings.timed_spec(cue, timing, hz))
  }

  claim result.survey is not some(counted) or result.passes() == (counted.failed == 0)

  claim result.step == step
  claim every each in result.suggestions {
    each.strength % step == 0 and strength.passes_at(platform, cue, each.dial, each.strength)
  }

  surveyed: Survey? = if cue.windows.is_empty() { none } else { survey.run(platform, cue) }
  worst_timing = surveyed?.worst_timing else 0
  shown = timed(cue, worst_timing, platform.tick_hz)

  found = findings.find(platform, shown)
  prove if found.first() is some(first) {
    findings.is_failing(platform, shown, first.leg, first.limit, first.first_tick)
  }

  prove if found.is_empty() {
    every tick in 0..shown.tick_count(hz) { tick_passes(platform, shown, tick) }
  }

  // The worst timing fails if any does, so its findings decide for them all.
  prove if found.first() is some(first) { not tick_passes(platform, shown, first.first_tick) }

  prove found.is_empty() == timing_passes(platform, cue, worst_timing)

  // So it has no findings exactly when every timing passes.
  prove found.is_empty()
    == every timing in 0..timings.count_spec(cue.windows) { timing_passes(platform, cue, timing) }

  prove every timing in 0..timings.count_spec(cue.windows) {
    if timing_passes(platform, cue, timing) {
      has_no_fault(platform, timings.timed_spec(cue, timing, hz))
    }
  } by {
    tests_agree(platform, timings.timed_spec(cue, timing, hz))
  }

  worst = strain.find_worst(platform, shown)
  var suggestions = List<Suggestion>()
  if not found.is_empty() {
    worst_tick = worst?.tick else panic("a leg that breaks a limit has left neutral")
    suggestions = strength.suggest(platform, cue, worst_tick, worst_timing, step)
  }

  Verdict { survey: surveyed, shown, findings: found, worst, step, suggestions }
}

// The survey's test of a tick and the findings' are written apart.
proof fn tests_agree(platform: Platform, cue: Cue) {
  require every_tick_passes(platform, cue)

  claim has_no_fault(platform, cue)
}

// A cue that passes never takes a leg past a limit in any timing, even at the ticks that weren't
// checked.
pub proof fn a_pass_is_safe(platform: Platform, cue: Cue, timing: Int, leg: LegIndex, tick: Int) {
  require motion.has_room_to_move(platform), 0 <= timing < timings.count(cue.windows)
  require Int.min_value() + 2 <= tick <= Int.max_value()

  claim if check(platform, cue) returns verdict and verdict.passes() {
    if timed(cue, timing, platform.tick_hz) returns timed_cue
        and motion.readings_at(platform, timed_cue, tick) returns readings {
      is_within(readings[leg], platform.legs[leg].limits)
    }
  }

  if timed(cue, timing, platform.tick_hz) returns timed_cue {
    if tick < 0 or tick >= timed_cue.tick_count(platform.tick_hz) {
      motion.is_at_rest_outside(platform, timed_cue, tick, leg)
    } else if check(platform, cue) returns verdict and verdict.passes() {
      // Inside the cue, each of the four limits was checked.
      prove not findings.is_failing(platform, timed_cue, leg, :min_length, tick)
        and not findings.is_failing(platform, timed_cue, leg, :max_length, tick)
        and not findings.is_failing(platform, timed_cue, leg, :speed, tick)
        and not findings.is_failing(platform, timed_cue, leg, :acceleration, tick)
    }
  }
}

// No timing takes a leg closer to a limit, or further past one, than the one that's shown. A timing
// is only let off if it's within every limit and the one that's shown isn't.
pub proof fn no_timing_is_worse(
  platform: Platform,
  cue: Cue,
  timing: Int,
  leg: LegIndex,
  limit: Limit,
  tick: Int,
) {
  require 0 <= timing < timings.count(cue.windows)

  claim if check(platform, cue) returns verdict
      and timed(cue, timing, platform.tick_hz) returns timed_cue {
    if 0 <= tick < timed_cue.tick_count(platform.tick_hz)
        and grade.worst_share(
          platform,
          timings.timed_spec(cue, timing, platform.tick_hz),
        ) returns _ {
      not (strain.share_at(platform, timed_cue, leg, limit, tick) > (verdict.worst?.share else 0.0))
        or (timing_passes(platform, cue, timing) and not verdict.passes())
    }
  }

  if check(platform, cue) returns verdict
      and grade.worst_share(
        platform,
        timings.timed_spec(cue, timing, platform.tick_hz),
      ) returns share {
    // The survey has already compared this timing's worst leg with the one that's shown.
    prove share <= (verdict.worst?.share else 0.0)
      or (timing_passes(platform, cue, timing) and not verdict.passes())
  }
}

// Nothing but the suggestions depends on the step. So what's proved above holds for any step.
pub proof fn a_step_changes_only_suggestions(platform: Platform, cue: Cue, step: Step) {
  claim if check(platform, cue) returns plain and check(platform, cue, step) returns stepped {
    identical(stepped, Verdict { ..plain, step, suggestions: stepped.suggestions })
  }
}

// Someone who takes a suggestion, and checks the cue again, gets a pass.
pub proof fn a_suggestion_passes_when_taken(
  platform: Platform,
  cue: Cue,
  step: Step,
  taken: Suggestion,
) {
  claim if check(platform, cue, step) returns verdict and verdict.suggestions.has(taken) {
    if check(platform, taken.dial.turned_to(taken.strength, cue)) returns rerun { rerun.passes() }
  }

  if check(platform, cue, step) returns verdict and verdict.suggestions.has(taken) {
    // The search's test of a tick and the check's are written apart, and this shows that they
    // agree.
    turned = taken.dial.turned_to(taken.strength, cue)
    prove strength.passes_at(platform, cue, taken.dial, taken.strength)

    // So the check's first finding, if it had one, would be at a tick that passes.
    if check(platform, turned) returns rerun and rerun.findings.first() is some(first) {
      prove timing_passes(platform, turned, rerun.survey?.worst_timing else 0)
      prove findings.is_failing(platform, rerun.shown, first.leg, first.limit, first.first_tick)
      prove not tick_passes(platform, rerun.shown, first.first_tick)
    }
  }
}
