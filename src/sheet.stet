// Reads the cue sheet, which is the JSON file that says which effects play together, and builds its
// cues.
import json { Json }
import ./cue { Cue, Window }
import ./effect { Effect }
import ./handover
import ./input { Mistake, Positive, Seconds }
import ./layer { Layer, Percent }
import ./ticks { tick_tolerance }
import ./timings

// The owner set these limits on a cue, and README.md gives them. Without them, a mistaken time
// could keep a check running for days.
const max_timings = 1_000_000
const max_ticks = 100_000_000

pub data Sheet is Json { cues: CueEntries }
pub data CueEntry is Json { name: Name, effects: EffectEntries, strength_percent: Percent = 100 }

pub data EffectEntry {
  file: Name,
  start_s: Seconds = 0.0,
  strength_percent: Percent = 100,
  latest_start_s: Seconds? = none,
  moves_with: Int? = none,  // This counts from 1.
}

// A null could be meant as "at any time", so it mustn't be read as "no window".
pub EffectEntry is Json { null_is_none = false }

pub type Name = Text where not it.is_blank(), "can't be blank"
pub type CueEntries = List<CueEntry> where not it.is_empty(), "must list a cue"
pub type EffectEntries = List<EffectEntry> where not it.is_empty(), "must list an effect"

pub fn parse(source: [u8]) -> Sheet {
  sheet = input.decode_json<Sheet>(source)

  var names = Set<Text>()
  for cue_index, cue in sheet.cues {
    if names.has(cue.name) {
      fail Mistake { message: "two cues are named \"{cue.name}\"" }
    }

    names.add(cue.name)
    for at, entry in cue.effects {
      (field, reason) = window_mistake(entry, cue.effects) else continue
      fail Mistake { message: "\"cues[{cue_index}].effects[{at}].{field}\": {reason}" }
    }
  }

  sheet
}

// Returns the field that's wrong, and why.
fn window_mistake(entry: EffectEntry, effects: [EffectEntry]) -> (Text, Text)? {
  if entry.latest_start_s is some(latest) {
    if latest < entry.start_s { return ("latest_start_s", "can't be before start_s") }
    if entry.moves_with is not none { return ("moves_with", "can't be given with latest_start_s") }
  }

  number = try entry.moves_with
  if 1 <= number <= effects.size and effects[number - 1].latest_start_s is not none { return none }
  ("moves_with", "must be the number, from 1, of an effect in this cue that has a window")
}

pub spec fn is_as_listed(cue: Cue, entry: CueEntry) -> Bool {
  cue.name == entry.name
    and cue.strength == entry.strength_percent
    and cue.layers.size == entry.effects.size
    and every at, listed in entry.effects {
      cue.layers[at].name == listed.file
        and identical(cue.layers[at].start, listed.start_s)
        and cue.layers[at].strength == listed.strength_percent
        and if cue.layers[at].window is some(window) {
          window < cue.windows.size
            and cue.windows[window].layer == (listed.moves_with else at + 1) - 1
        } else {
          listed.latest_start_s is none and listed.moves_with is none
        }
    }
}

// Takes the effect in each file that the sheet names.
pub fn CueEntry.to_cue(self, effects: Map<Text, Frozen<Effect>>, tick_hz: Positive) -> Cue {
  claim if succeeds {
    is_as_listed(result, self) and handover.are_marked(result.layers, tick_hz)
  }

  claim if succeeds {
    every timing in 0..timings.count_spec(result.windows) {
      timings.timed_spec(result, timing, tick_hz).tick_count(tick_hz) <= max_ticks
    }
  }

  windows = @windows(tick_hz)
  layers = List.filled_by(@effects.size, at => {
    entry = @effects[at]
    Layer {
      name: entry.file,
      effect: effects.get(entry.file) else panic("each effect has been loaded"),
      start: entry.start_s,
      strength: entry.strength_percent,
      window: @window_of(at, windows),
    }
  })

  cue = Cue {
    name: @name,
    strength: @strength_percent,
    layers: handover.mark(layers, tick_hz),
    windows,
  }

  if timings.most_ticks(cue, tick_hz) > max_ticks {
    fail Mistake { message: "the cue \"{@name}\" has more than {max_ticks.with_commas()} ticks" }
  }

  cue
}

// Returns the cue's windows, in the sheet's order.
fn CueEntry.windows(self, tick_hz: Positive) -> List<Window> {
  var windows = List<Window>(), timing_count = 1
  for at, entry in @effects {
    latest = entry.latest_start_s else continue
    slack = ((latest - entry.start_s) * tick_hz + tick_tolerance).floor().to_int(0, max_timings)
      else fail @too_many_timings()
    timing_count *= slack + 1
    if timing_count > max_timings { fail @too_many_timings() }
    windows.push(Window { layer: at, start_count: slack + 1 })
  }

  @check_last_starts(windows, tick_hz)
  windows
}

fn CueEntry.too_many_timings(self) -> Mistake {
  Mistake { message: "the cue \"{@name}\" has more than a million timings" }
}

// Each timing has to be one that could be written in a sheet.
fn CueEntry.check_last_starts(self, windows: [Window], tick_hz: Positive) {
  for at, entry in @effects {
    window = windows[@window_of(at, windows) else continue]
    if input.is_in_range(timings.delayed_start(entry.start_s, window.start_count - 1, tick_hz)) {
      continue
    }

    field = if entry.moves_with is none { "latest_start_s" } else { "moves_with" }
    problem = "{field} lets effect {at + 1} start after a billion seconds"
    fail Mistake { message: "in the cue \"{@name}\", {problem}" }
  }
}

// Returns which of the cue's windows delays an effect.
fn CueEntry.window_of(self, at: Size, windows: [Window]) -> Size? {
  entry = @effects[at]
  if entry.latest_start_s is none and entry.moves_with is none { return none }
  owner = if entry.moves_with is some(number) { number - 1 } else { at }
  windows.find_where(window => window.layer == owner) else panic("`parse` checked moves_with")
}
