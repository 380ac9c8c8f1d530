// All that the checker has to say about one cue.
import ./cue { Cue }
import ./findings { Finding }
import ./platform { Platform }

pub data Verdict { findings: List<Finding> }

pub fn Verdict.passes(self) -> Bool { @findings.is_empty() }

pub fn check(platform: Platform, cue: Cue) -> Verdict {
  Verdict { findings: findings.find(platform, cue) }
}
