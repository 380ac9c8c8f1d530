// Reads the cue sheet, which is the JSON file that says which effects play together.
import json { Json }
import ./cue { Percent }
import ./input { Mistake, Seconds }

pub data Sheet is Json { cues: CueEntries }
pub data CueEntry is Json { name: Name, effects: EffectEntries, strength_percent: Percent = 100 }
pub data EffectEntry is Json { file: Name, start_s: Seconds = 0.0, strength_percent: Percent = 100 }

pub type Name = Text where not it.is_blank(), "can't be blank"
pub type CueEntries = List<CueEntry> where not it.is_empty(), "must list a cue"
pub type EffectEntries = List<EffectEntry> where not it.is_empty(), "must list an effect"

pub fn parse(source: [u8]) -> Sheet {
  sheet = input.decode_json<Sheet>(source)

  var names = Set<Text>()
  for cue in sheet.cues {
    if names.has(cue.name) {
      fail Mistake { message: "two cues are named \"{cue.name}\"" }
    }

    names.add(cue.name)
  }

  sheet
}
