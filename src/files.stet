// Loads the platform, the cue sheet and the effects that it names, and names the file in any
// mistake. Other modules say what the files mean, but none of them reads one.
import io
import settings
import system { Setting }
import ./cue { Cue }
import ./effect { Effect }
import ./handover
import ./input { Mistake, Positive }
import ./platform { Platform }
import ./platform_file
import ./sheet { Sheet, is_as_listed }
import ./timings

// The message names the file.
pub data BadInput { message: Text }

// A sheet, with the path of each effect that it names.
pub type LocatedSheet { name: Text, sheet: Sheet, paths: Map<Text, Path> }

pub fn load_platform(path: Path) -> Platform { load(path, text => platform_file.parse(text)) }

// This has to run inside `settings.load`, which lets the program read the files that a sheet names.
pub fn load_sheet(file: Setting) -> LocatedSheet {
  source = settings.read_file("{file}") catch e { fail BadInput { message: "{e.unquoted()}" } }
  parsed = sheet.parse(source) catch e { fail BadInput { message: "{file}: {e.message}" } }

  var paths = Map<Text, Path>()
  for cue in parsed.cues {
    for entry in cue.effects {
      paths[entry.file] = path_beside(file, entry.file)
        else fail BadInput { message: "{file}: \"{entry.file}\" can't be a file's name" }
    }
  }

  LocatedSheet { name: "{file}", sheet: parsed, paths }
}

fn path_beside(file: Setting, name: Str) -> Path? {
  Path.read(file.parent_folder().join_path(try Setting.read(name)))
}

// Reads each effect once, however many cues play it.
pub fn LocatedSheet.load_cues(self, tick_hz: Positive) -> List<Cue> {
  // No cue or effect of the sheet is left out, and each keeps its start, its strength and the
  // window that delays it.
  claim if succeeds {
    result.size == @sheet.cues.size
      and every at, entry in @sheet.cues { is_as_listed(result[at], entry) }
  }

  claim if succeeds {
    every cue in result { handover.are_marked(cue.layers, tick_hz) }
  }

  // No timing of any cue is too long to check.
  claim if succeeds {
    every cue in result {
      every timing in 0..timings.count_spec(cue.windows) {
        timings.timed_spec(cue, timing, tick_hz).tick_count(tick_hz) <= 100_000_000
      }
    }
  }

  var effects = Map<Text, Frozen<Effect>>()
  for name, path in @paths { effects[name] = Frozen.of(load_effect(path, tick_hz)) }

  @sheet.cues.map(entry => {
    entry.to_cue(effects, tick_hz) catch e { fail BadInput { message: "{@name}: {e.message}" } }
  })
}

fn load_effect(path: Path, tick_hz: Positive) -> Effect {
  load(path, text => {
    parsed = effect.parse(text)
    parsed.check_ends(tick_hz)
    parsed
  })
}

fn load<T: Owned>(path: Path, parse: fn(Str) -> T fails Mistake) -> T {
  text = io.read_text(path) catch e { fail BadInput { message: "{e.unquoted()}" } }
  parse(text) catch e { fail BadInput { message: "{path}: {e.message}" } }
}
