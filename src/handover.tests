import server/scenarios { run_command, write_file }
import ./fixtures { cue_json, cue_of, layer_of, upright_platform, upright_platform_json }
import ./layer { Layer, Percent }
import ./machine { with_platform, write_sheet }
import ./report
import ./verdict

// A row comes this many half ticks after the one before it. Heights are multiples of 12 mm, so that
// every pose between rows is a round number, and a cut can't tip a tie in the rounding.
type Pause = Int where 1 <= it <= 4
type Level = Int where -3 <= it <= 3
data Row { pause: Pause, level: Level, is_cut: Bool, place_in_sheet: u8 }
type Rows = List<Row> where it.size <= 8

test "cutting an effect into files changes neither its verdict nor its table" (
  rows: Rows,
  strength: Percent,
) with scenarios {
  header = "time_s,heave_mm\n"
  var whole = "{header}0,0\n", step = 0
  var pieces: List<(u8, Int, Text)> = [(128, 0, whole)]
  for row in rows + [Row { pause: 1, level: 0, is_cut: false, place_in_sheet: 0 }] {
    step += row.pause
    whole.add("{F64(step) / 20.0},{row.level * 12}\n")
    edit piece = pieces[pieces.size - 1]
    piece.2.add("{F64(step - piece.1) / 20.0},{row.level * 12}\n")
    if row.is_cut {
      pieces.push((row.place_in_sheet, step, "{header}0,{row.level * 12}\n"))
    }
  }

  with_platform(upright_platform_json, () => {
    write_pieces("whole", [(0, 0, whole)], strength)
    write_pieces("cut", pieces.sorted_by(piece => piece.0), strength)
    expect run_command("platform.json cut.json --table A")
      == run_command("platform.json whole.json --table A")
    expect about_whole_cue("cut") == about_whole_cue("whole")
  })
}

// Writes a file for each piece, and a sheet whose one cue plays them all.
fn write_pieces(name: Str, pieces: [(u8, Int, Text)], strength: Percent) {
  var effects = List<Text>()
  for at, piece in pieces {
    write_file("{name}{at}.csv", piece.2)
    effects.push("\{\"file\": \"{name}{at}.csv\", \"start_s\": {F64(piece.1) / 20.0}}")
  }

  write_sheet("{name}.json", cue_json("A", strength, effects))
}

// Each piece can get a warning or a suggestion of its own, so those lines are left out.
fn about_whole_cue(name: Str) -> List<Text> {
  lines = run_command("platform.json {name}.json").stdout.lines().map(line => "{line}")
  lines.filter(line => not line.contains("Warning:") and not line.contains("only effect"))
}

// The rest is a model of the rules for effects that each hold one height. It counts in whole
// ten-thousandths of a tick and of a millimeter, and has few of each, so that effects often meet.
table Miss    | amount: Int {
  exact       | 0
  early       | -5
  late        | 5
  just_within | 10
  too_early   | -11
  too_late    | 11
}

table Height  | amount: Int | rounded: Int {
  usual       | 20_000      | 20_000
  rounds_same | 20_004      | 20_000
  rounds_up   | 20_006      | 20_010
  below       | -20_000     | -20_000
  dust        | 4           | 0
}

type HalfTicks = Int where 0 <= it <= 2

data Hold { from: HalfTicks, span: HalfTicks, misses: [Miss; 2], height: Height, is_weak: Bool }
type Holds = List<Hold> where 2 <= it.size <= 6

fn Hold.begins(self) -> Int { (2 + @from) * 5000 + @misses[0].amount }

fn Hold.ends(self) -> Int {
  max((2 + @from + @span) * 5000 + @misses[1].amount, @begins() + 2)
}

fn Hold.strength(self) -> Percent {
  if @is_weak { 37 } else { 100 }
}

fn Hold.would_play(self, tick: Int) -> Bool { @begins() - 10 <= tick * 10_000 <= @ends() + 10 }

fn Hold.hands_over_to(self, other: Hold) -> Bool {
  other.begins() > @begins()
    and (other.begins() - @ends()).abs() <= 10
    and other.height.rounded == @height.rounded
    and @height.rounded != 0
}

fn Hold.layer(self) -> Layer {
  height = F64(@height.amount) / 1e4
  rows = "0,{height}\n{F64(@ends() - @begins()) / 1e5},{height}"
  Layer {
    ..layer_of("time_s,heave_mm\n{rows}"),
    start: F64(@begins()) / 1e5,
    strength: @strength(),
  }
}

fn expect_model(holds: [Hold]) {
  cue = cue_of(holds.map(hold => hold.layer()))
  for tick in 0..5 {
    playing = holds.filter(hold => hold.would_play(tick))
    counted = playing.filter(hold => not playing.any(other => hold.hands_over_to(other)))
    height = F64(counted.sum(hold => hold.height.amount * hold.strength())) / 1e6
    expect (cue.pose_at(tick, 10.0).heave - height).abs() < 1e-9
  }

  text = report.describe(upright_platform(), cue, verdict.check(upright_platform(), cue))
  for at, hold in holds {
    peers = holds.filter(other => other.is_weak == hold.is_weak)
    is_off_neutral = hold.height.rounded != 0
    expect text.contains("Note: effect {at + 1} (effect) begins")
      == (is_off_neutral and not peers.any(other => other.hands_over_to(hold)))
    expect text.contains("Note: effect {at + 1} (effect) ends")
      == (is_off_neutral and not peers.any(other => hold.hands_over_to(other)))
  }
}

test "the poses and the notes match the model's" (holds: Holds) { expect_model(holds) }

test "two effects match the model however they meet, on a tick or between two" {
  span = each(1, 2)
  earlier = Hold { from: 0, span, misses: [:exact, each(Miss.all)], height: :usual, is_weak: false }
  misses = [each(Miss.all), :exact]
  later = Hold { from: span, span: 2, misses, height: each(Height.all), is_weak: each(false, true) }
  expect_model([later, earlier])
}

test "a handover needs the same pose on every axis" {
  axis = each("surge_mm", "sway_mm", "roll_deg", "pitch_deg", "yaw_deg")
  (offset, height) = each(("-0.0004", 5.0), ("0.001", 10.0))
  up = layer_of("time_s,heave_mm\n0,0\n0.1,5")
  down = layer_of("time_s,heave_mm,{axis}\n0.1,5,{offset}\n0.2,0,0")
  expect cue_of([up, down]).pose_at(1, 10.0).heave == height
}
