// cuecheck checks a flight simulator's scripted movements against the limits of its six legs.
import cli
import io
import settings
import system
import ./cue { Cue }
import ./files { BadInput }
import ./platform { Platform }
import ./report
import ./strength { Step }
import ./survey
import ./tick_table
import ./verdict

// Checks a motion platform's cues against the travel, speed and acceleration limits of its legs.
data Options {
  platform: cli.File,  // the joints and limits, as JSON
  sheet: cli.File,     // which effects play together, as JSON
  table: Text?,        // instead, print this cue's readings at every tick as CSV
  step: Step = 1,      // round suggested strengths down to a multiple of N
}

Options is cli.Cli {
  platform as "PLATFORM", sheet as "CUES", table as "--table NAME", step as "--step N"
}

table Exit    | code: u8 {
  passed      | 0
  failed      | 1
  bad_input   | 2
  output_lost | 3
}

fn load_cues(platform: Platform) -> List<Cue> {
  sheet = settings.load(() => files.load_sheet(cli.given<Options>().sheet.setting()))
  sheet.load_cues(platform.tick_hz)
}

fn print(text: Str) { io.with_stdout(add => add(text)) }

fn check_cues(platform: Platform, cues: [Cue], step: Step) -> Exit {
  claim if succeeds {
    result
      == if every cue in cues { verdict.check(platform, cue, step).passes() } {
        Exit.passed
      } else {
        Exit.failed
      }
  }

  var passed = 0
  for at, cue in cues {
    invariant (passed == at)
      == every earlier in cues[..at] { verdict.check(platform, earlier, step).passes() }

    outcome = verdict.check(platform, cue, step)
    if outcome.passes() { passed += 1 }
    print("{report.describe(platform, cue, outcome)}\n")
  }

  print(report.summary(passed, cues.size))
  if passed == cues.size { :passed } else { :failed }
}

// Every file is read before anything is printed, so that a mistake can't leave half a report.
fn run(options: Options) -> Exit {
  platform = files.load_platform(options.platform.path())
  cues = load_cues(platform)
  name = options.table else return check_cues(platform, cues, options.step)

  cue = cues.first_where(each => each.name == name)
    else fail BadInput { message: "{options.sheet.text()}: no cue is named \"{name}\"" }
  shown = survey.worst_case(platform, cue)
  io.with_stdout(add => tick_table.write(platform, shown, add))
  :passed
}

fn report_error(exit: Exit, message: Str) -> u8 {
  io.report(exit.code, "cuecheck: {system.unquoted_line(message)}")
}

fn main() -> u8 {
  options = cli.read<Options>("cuecheck") catch e { return cli.report(e) }
  exit = run(options) catch e {
    return match e {
      cli.Error(usage) => cli.report(usage)
      BadInput(bad) => report_error(:bad_input, bad.message)
      io.Error(reason) => report_error(:output_lost, "the output is incomplete: {reason}")
    }
  }

  exit.code
}
