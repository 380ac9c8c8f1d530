// Writes every leg's readings at every tick as CSV, for plotting.
import ./cue { Cue }
import ./motion { places }
import ./platform { Platform, leg_count }
import ./player { Player }

pub fn write<E>(platform: Platform, cue: Cue, add: fn([u8]) fails E) {
  var header = "tick,time_s"
  for leg in 1..=leg_count {
    header.add(",leg{leg}_length_mm,leg{leg}_speed_mm_s,leg{leg}_acceleration_mm_s2")
  }

  add("{header}\n")

  var player = Player(platform, cue)
  for tick in 0..cue.tick_count(platform.tick_hz) {
    var row = "{tick},{(F64(tick) / platform.tick_hz).to_fixed(6)}"
    for reading in player.readings_at(tick) {
      for value in [reading.length, reading.speed, reading.acceleration] {
        row.add(",{(value + 0.0).to_fixed(places)}")  // Adding 0 turns -0 into 0.
      }
    }

    add("{row}\n")
  }
}
