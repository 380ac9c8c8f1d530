// cuecheck checks a flight simulator's scripted movements against the limits of its six legs.
import cli
import io
import settings
import system
import ./cue { Cue }
import ./files { BadInput }
import ./tick_table

// Checks a motion platform's cues against the travel, speed and acceleration limits of its legs.
data Options {
  platform: cli.File,  // the joints and limits, as JSON
  sheet: cli.File,     // which effects play together, as JSON
  table: Text,         // print this cue's readings at every tick, as CSV
}

Options is cli.Cli {
  platform as "PLATFORM", sheet as "CUES", table as "--table NAME"
}

table Exit    | code: u8 {
  passed      | 0
  bad_input   | 2
  output_lost | 3
}

fn load_cues() -> List<Cue> {
  sheet = settings.load(() => {
    options = cli.given<Options>() catch _ { panic("main has already read the command line") }
    files.load_sheet(options.sheet.setting())
  })

  sheet.load_cues()
}

fn run(options: Options) -> Exit {
  platform = files.load_platform(options.platform.path())
  cues = load_cues()
  cue = cues.first_where(each => each.name == options.table)
    else fail BadInput { message: "{options.sheet.text()}: no cue is named \"{options.table}\"" }

  io.with_stdout(add => tick_table.write(platform, cue, add))
  :passed
}

fn report_error(exit: Exit, message: Str) -> u8 {
  io.report(exit.code, "cuecheck: {system.unquoted_line(message)}")
}

fn main() -> u8 {
  options = cli.read<Options>("cuecheck") catch e { return cli.report(e) }
  exit = run(options) catch e {
    return match e {
      BadInput(bad) => report_error(:bad_input, bad.message)
      io.Error(reason) => report_error(:output_lost, "the output is incomplete: {reason}")
    }
  }

  exit.code
}
