// Loads the platform, the cue sheet and the effects that it names. No other module reads a file.
import io
import settings
import system { Setting }
import ./cue { Cue }
import ./effect { Effect }
import ./handover
import ./input { Mistake, Positive }
import ./layer { Layer }
import ./platform { Platform }
import ./platform_file
import ./sheet { CueEntry, Sheet }
import ./timings

// The message names the file.
pub data BadInput { message: Text }

// A sheet, with the path of each effect that it names.
pub type LocatedSheet { name: Text, sheet: Sheet, paths: Map<Text, Path> }

pub fn load_platform(path: Path) -> Platform { load(path, text => platform_file.parse(text)) }

// This has to run inside `settings.load`, which lets the program read the files that a sheet names.
pub fn load_sheet(file: Setting) -> LocatedSheet {
  source = settings.read_file("{file}") catch e { fail BadInput { message: "{e.unquoted()}" } }
  parsed = sheet.parse(source) catch e { fail BadInput { message: "{file}: {e.message}" } }

  var paths = Map<Text, Path>()
  for cue in parsed.cues {
    for entry in cue.effects {
      paths[entry.file] = path_beside(file, entry.file)
        else fail BadInput { message: "{file}: \"{entry.file}\" can't be a file's name" }
    }
  }

  LocatedSheet { name: "{file}", sheet: parsed, paths }
}

fn path_beside(file: Setting, name: Str) -> Path? {
  Path.read(file.parent_folder().join_path(try Setting.read(name)))
}

spec fn is_as_listed(cue: Cue, entry: CueEntry) -> Bool {
  cue.name == entry.name
    and cue.strength == entry.strength_percent
    and cue.layers.size == entry.effects.size
    and every at, listed in entry.effects {
      cue.layers[at].name == listed.file
        and identical(cue.layers[at].start, listed.start_s)
        and cue.layers[at].strength == listed.strength_percent
        and if cue.layers[at].window is some(window) {
          window < cue.windows.size
            and cue.windows[window].layer == (listed.moves_with else at + 1) - 1
        } else {
          listed.latest_start_s is none and listed.moves_with is none
        }
    }
}

// This limit comes from the spec.
const max_ticks = 100_000_000

// Reads each effect once, however many cues play it.
pub fn LocatedSheet.load_cues(self, tick_hz: Positive) -> List<Cue> {
  // No cue or effect of the sheet is left out, and each keeps its start, its strength and the
  // window that delays it.
  claim if succeeds {
    result.size == @sheet.cues.size
      and every at, entry in @sheet.cues { is_as_listed(result[at], entry) }
  }

  claim if succeeds {
    every cue in result { handover.are_marked(cue.layers, tick_hz) }
  }

  // No timing of any cue is too long to check.
  claim if succeeds {
    every cue in result {
      every timing in 0..timings.count_spec(cue.windows) {
        timings.timed_spec(cue, timing, tick_hz).tick_count(tick_hz) <= 100_000_000
      }
    }
  }

  var effects = Map<Text, Frozen<Effect>>()
  for name, path in @paths { effects[name] = Frozen.of(load_effect(path, tick_hz)) }

  @sheet.cues.map(entry => {
    windows = entry.windows(tick_hz) catch e { fail BadInput { message: "{@name}: {e.message}" } }
    layers = List.filled_by(entry.effects.size, at => {
      each = entry.effects[at]
      Layer {
        name: each.file,
        effect: effects.get(each.file) else panic("there's a path for each effect"),
        start: each.start_s,
        strength: each.strength_percent,
        window: entry.window_of(at, windows),
      }
    })

    cue = Cue {
      name: entry.name,
      strength: entry.strength_percent,
      layers: handover.mark(layers, tick_hz),
      windows,
    }

    if timings.most_ticks(cue, tick_hz) > max_ticks {
      problem = "has more than {max_ticks.with_commas()} ticks"
      fail BadInput { message: "{@name}: the cue \"{cue.name}\" {problem}" }
    }

    cue
  })
}

fn load_effect(path: Path, tick_hz: Positive) -> Effect {
  load(path, text => {
    parsed = effect.parse(text)
    parsed.check_ends(tick_hz)
    parsed
  })
}

fn load<T: Owned>(path: Path, parse: fn(Str) -> T fails Mistake) -> T {
  text = io.read_text(path) catch e { fail BadInput { message: "{e.unquoted()}" } }
  parse(text) catch e { fail BadInput { message: "{path}: {e.message}" } }
}
