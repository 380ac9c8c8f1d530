// All that the checker has to say about one cue.
import ./cue { Cue }
import ./findings { Finding }
import ./limit { Limit, is_within }
import ./motion
import ./platform { LegIndex, Platform }
import ./strain { Strain }
import ./strength { Suggestion }

pub data Verdict { findings: List<Finding>, worst: Strain?, suggestions: List<Suggestion> }

pub fn Verdict.passes(self) -> Bool { @findings.is_empty() }

pub fn check(platform: Platform, cue: Cue) -> Verdict {
  claim identical(result.findings, findings.find(platform, cue))
  claim identical(result.worst, strain.find_worst(platform, cue))
  claim result.passes()
    or (result.worst is some(worst_strain)
      and result.suggestions == strength.suggest(platform, cue, worst_strain.tick))

  // A cue passes exactly when every leg is within all of its limits at every tick.
  claim result.passes() == every tick in 0..cue.tick_count(platform.tick_hz) {
    every leg: LegIndex {
      every limit: Limit { not findings.is_failing(platform, cue, leg, limit, tick) }
    }
  }

  claim every each in result.suggestions {
    strength.passes_at(platform, cue, each.dial, each.strength)
  }

  found = findings.find(platform, cue)
  prove if found.first() is some(first) {
    findings.is_failing(platform, cue, first.leg, first.limit, first.first_tick)
  }

  worst = strain.find_worst(platform, cue)
  if found.is_empty() { return Verdict { findings: found, worst, suggestions: [] } }

  worst_tick = worst?.tick else panic("a leg that breaks a limit has left neutral")
  Verdict { findings: found, worst, suggestions: strength.suggest(platform, cue, worst_tick) }
}

// A cue that passes never takes a leg past a limit, even at the ticks that weren't checked.
pub proof fn a_pass_is_safe(platform: Platform, cue: Cue, leg: LegIndex, tick: Int) {
  require motion.has_room_to_move(platform)
  require Int.min_value() + 2 <= tick <= Int.max_value()

  claim if check(platform, cue) returns verdict and verdict.passes() {
    if motion.readings_at(platform, cue, tick) returns readings {
      is_within(readings[leg], platform.legs[leg].limits)
    }
  }

  if tick < 0 or tick >= cue.tick_count(platform.tick_hz) {
    motion.is_at_rest_outside(platform, cue, tick, leg)
  } else if check(platform, cue) returns verdict and verdict.passes() {
    // Inside the cue, each of the four limits was checked.
    prove not findings.is_failing(platform, cue, leg, :min_length, tick)
      and not findings.is_failing(platform, cue, leg, :max_length, tick)
      and not findings.is_failing(platform, cue, leg, :speed, tick)
      and not findings.is_failing(platform, cue, leg, :acceleration, tick)
  }
}

// Someone who takes a suggestion, and checks the cue again, gets a pass.
pub proof fn a_suggestion_passes_when_taken(platform: Platform, cue: Cue, taken: Suggestion) {
  claim if check(platform, cue) returns verdict and verdict.suggestions.has(taken) {
    if check(platform, taken.dial.turned_to(taken.strength, cue)) returns rerun { rerun.passes() }
  }

  if check(platform, cue) returns verdict and verdict.suggestions.has(taken) {
    // The search's test of a tick and the check's are written apart, and this shows that they
    // agree.
    turned = taken.dial.turned_to(taken.strength, cue)
    prove strength.passes_at(platform, cue, taken.dial, taken.strength)
    prove every tick in 0..turned.tick_count(platform.tick_hz) {
      strength.tick_passes(platform, turned, tick)
    }

    // So the check's first finding, if it had one, would be at a tick that passes.
    if check(platform, turned) returns rerun and rerun.findings.first() is some(first) {
      prove findings.is_failing(platform, turned, first.leg, first.limit, first.first_tick)
      prove not strength.tick_passes(platform, turned, first.first_tick)
    }
  }
}
