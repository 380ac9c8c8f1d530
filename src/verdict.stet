// All that the checker has to say about one cue.
import ./cue { Cue }
import ./findings { Finding }
import ./platform { Platform }
import ./strain { Strain }
import ./strength { Suggestion }

pub data Verdict { findings: List<Finding>, worst: Strain?, suggestions: List<Suggestion> }

pub fn Verdict.passes(self) -> Bool { @findings.is_empty() }

pub fn check(platform: Platform, cue: Cue) -> Verdict {
  found = findings.find(platform, cue)
  worst = strain.find_worst(platform, cue)
  if found.is_empty() { return Verdict { findings: found, worst, suggestions: [] } }

  worst_tick = worst?.tick else panic("a leg that breaks a limit has left neutral")
  Verdict { findings: found, worst, suggestions: strength.suggest(platform, cue, worst_tick) }
}
