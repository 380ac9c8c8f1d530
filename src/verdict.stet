// All that the checker has to say about one cue.
import ./cue { Cue }
import ./findings { Finding }
import ./limit { Limit }
import ./platform { LegIndex, Platform }
import ./strain { Strain }
import ./strength { Suggestion }

pub data Verdict { findings: List<Finding>, worst: Strain?, suggestions: List<Suggestion> }

pub fn Verdict.passes(self) -> Bool { @findings.is_empty() }

pub fn check(platform: Platform, cue: Cue) -> Verdict {
  claim identical(result.findings, findings.find(platform, cue))
  claim identical(result.worst, strain.find_worst(platform, cue))
  claim result.passes()
    or (result.worst is some(worst_strain)
      and result.suggestions == strength.suggest(platform, cue, worst_strain.tick))

  // A cue passes exactly when every leg is within all of its limits at every tick.
  claim result.passes() == every tick in 0..cue.tick_count(platform.tick_hz) {
    every leg: LegIndex {
      every limit: Limit { not findings.is_failing(platform, cue, leg, limit, tick) }
    }
  }

  claim every each in result.suggestions {
    strength.passes_at(platform, cue, each.dial, each.strength)
  }

  found = findings.find(platform, cue)
  prove if found.first() is some(first) {
    findings.is_failing(platform, cue, first.leg, first.limit, first.first_tick)
  }

  worst = strain.find_worst(platform, cue)
  if found.is_empty() { return Verdict { findings: found, worst, suggestions: [] } }

  worst_tick = worst?.tick else panic("a leg that breaks a limit has left neutral")
  Verdict { findings: found, worst, suggestions: strength.suggest(platform, cue, worst_tick) }
}
