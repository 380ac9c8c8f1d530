// All that the checker has to say about one cue.
import ./cue { Cue }
import ./findings { Finding }
import ./platform { Platform }
import ./strain { Strain }

pub data Verdict { findings: List<Finding>, worst: Strain? }

pub fn Verdict.passes(self) -> Bool { @findings.is_empty() }

pub fn check(platform: Platform, cue: Cue) -> Verdict {
  Verdict { findings: findings.find(platform, cue), worst: strain.find_worst(platform, cue) }
}
