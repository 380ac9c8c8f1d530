// An effect is a list of timed poses, which is read from a CSV file.
import csv
import ./input { Mistake, Positive, Seconds }
import ./pose { Pose }
import ./ticks { tick_tolerance }

pub data Keyframe { time: Seconds, pose: Pose }

pub type Effect { pub readonly keyframes: List<Keyframe> }
  where keyframes.size >= 2,
    every i in 1..keyframes.size { keyframes[i - 1].time < keyframes[i].time }

pub fn Effect.first(self) -> Keyframe { @keyframes[0] }
pub fn Effect.last(self) -> Keyframe { @keyframes[@keyframes.size - 1] }

pub fn Effect.moves(self) -> Bool { @keyframes.any(keyframe => keyframe.pose.is_off_neutral()) }

// Each axis moves in a straight line between keyframes. A time beyond either end gets that end's
// pose.
pub fn Effect.pose_at(self, time: F64) -> Pose {
  next = @keyframes.partition_point(keyframe => keyframe.time <= time)
  if next == 0 { return @first().pose }
  if next == @keyframes.size { return @last().pose }

  before = @keyframes[next - 1]
  after = @keyframes[next]
  before.pose + (after.pose - before.pose) * ((time - before.time) / (after.time - before.time))
}

// A first or last row is crowded if the row next to it could be on the same tick.
pub fn Effect.is_first_crowded(self, tick_hz: Positive) -> Bool {
  could_share_a_tick(@first(), @keyframes[1], tick_hz)
}

pub fn Effect.is_last_crowded(self, tick_hz: Positive) -> Bool {
  could_share_a_tick(@keyframes[@keyframes.size - 2], @last(), tick_hz)
}

fn could_share_a_tick(earlier: Keyframe, later: Keyframe, tick_hz: Positive) -> Bool {
  (later.time - earlier.time) * tick_hz <= 2.0 * tick_tolerance
}

// A first or last row that's away from neutral takes a tick that it's near. If it were crowded, the
// row next to it might never be checked.
pub fn Effect.check_ends(self, tick_hz: Positive) {
  for (end, row, is_crowded) in [
    ("first", @first(), @is_first_crowded(tick_hz)),
    ("last", @last(), @is_last_crowded(tick_hz)),
  ] {
    if row.pose.is_off_neutral() and is_crowded {
      problem = "is away from neutral, and within two thousandths of a tick of the row next to it"
      fail Mistake { message: "the {end} row {problem}" }
    }
  }
}

type Column = time_s | surge_mm | sway_mm | heave_mm | roll_deg | pitch_deg | yaw_deg

// An axis that has no column stays at 0.
pub fn parse(text: Str) -> Effect {
  keyframes = read_keyframes(text) catch csv.ParseError(e) {
    fail Mistake { message: "line {e.line}: {e.kind.message()}" }
  }

  if keyframes.size < 2 {
    fail Mistake { message: "an effect needs at least two rows" }
  }

  Effect { keyframes }
}

fn read_keyframes(text: Str) -> List<Keyframe> {
  var reader = csv.named_reader(text, ',')
  reader.rename_columns(name => name.trim())
  columns = read_header(reader.names)

  var keyframes = List<Keyframe>()
  while reader.next() {
    keyframe = read_row(columns, reader.row, reader.line)
    if keyframes.last() is some(previous) and keyframe.time <= previous.time {
      fail Mistake { message: "line {reader.line}: time_s must be later than in the row above" }
    }

    keyframes.push(keyframe)
  }

  keyframes
}

// An unknown column is refused, because a misspelled axis would otherwise seem to stand still.
fn read_header(names: [Text]) -> List<Column> {
  var columns = List<Column>()
  for name in names {
    column = Column.from_name(name) else {
      known = Column.all.map(each => each.name).join(", ")
      fail Mistake { message: "unknown column \"{name}\": the columns are {known}" }
    }

    columns.push(column)
  }

  if not columns.has(:time_s) or columns.size < 2 {
    fail Mistake { message: "the first row must name time_s and at least one axis" }
  }

  columns
}

fn read_row(columns: [Column], cells: [Text], line: Int) -> Keyframe {
  var time = 0.0, pose = Pose {}
  for at, column in columns {
    number = cells[at].trim().to_float()
      else fail Mistake { message: "line {line}: {column.name} must be a number" }
    if not input.is_in_range(number) {
      fail Mistake { message: "line {line}: {column.name} must be within a billion of 0" }
    }

    match column {
      :time_s => time = number
      :surge_mm => pose.surge = number
      :sway_mm => pose.sway = number
      :heave_mm => pose.heave = number
      :roll_deg => pose.roll = number
      :pitch_deg => pose.pitch = number
      :yaw_deg => pose.yaw = number
    }
  }

  if time < 0.0 {
    fail Mistake { message: "line {line}: time_s can't be negative" }
  }

  Keyframe { time, pose }
}
