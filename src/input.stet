// What the readers of all three kinds of file share.

// Says what's wrong in a file, and where in it. The caller adds the file's name.
pub data Mistake { message: Text }

// No real platform comes near this. Below it no length can overflow, and a cue's ticks fit in an
// Int.
const largest_number = 1e9

pub fn is_in_range(number: F64) -> Bool { number.abs() <= largest_number }

pub type Number = F64 where is_in_range(it), "must be within a billion of 0"
pub type Positive = Number where it > 0.0, "must be more than 0"
pub type Seconds = Number where it >= 0.0, "can't be negative"
