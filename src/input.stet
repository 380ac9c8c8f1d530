// What the readers of all three kinds of file share.
import json { Json }
import scan

// Says what's wrong in a file, and where in it. The caller adds the file's name.
pub data Mistake { message: Text }

// No real platform comes near this. Below it no length can overflow, and a cue's ticks fit in an
// Int.
const largest_number = 1e9

pub fn is_in_range(number: F64) -> Bool { number.abs() <= largest_number }

pub type Number = F64 where is_in_range(it), "must be within a billion of 0"
pub type Positive = Number where it > 0.0, "must be more than 0"
pub type Seconds = Number where it >= 0.0, "can't be negative"

// An unknown field is refused, because a misspelled one would otherwise take its default.
pub fn decode_json<T: Json + Owned>(source: [u8]) -> T {
  json.decode_strict<T>(source) catch e {
    if e.cause is :not_json and e.offset is some(offset) {
      line = scan.position(source.utf8_lossy(), offset).line
      fail Mistake { message: "line {line}: this isn't valid JSON" }
    }

    fail Mistake { message: "{e}" }
  }
}
