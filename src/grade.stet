// Grades each timing of a cue.
import ./cue { Cue }
import ./findings
import ./platform { Platform }
import ./strain
import ./timings

// The share is the worst leg's, or 0 if no leg moves.
pub data Grade { fails: Bool, share: F64 }

pub fn each_timing(platform: Platform, cue: Cue) -> List<Grade> {
  List.filled_by(timings.count(cue.windows), timing => {
    timed = timings.timed(cue, timing, platform.tick_hz)
    Grade {
      fails: not findings.find(platform, timed).is_empty(),
      share: strain.find_worst(platform, timed)?.share else 0.0,
    }
  })
}
