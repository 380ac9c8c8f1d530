// Measures the legs at one tick after another, without visiting every effect of the cue each time.
import ./cue { Cue, excerpt_is_exact }
import ./motion { Reading }
import ./platform { Platform, leg_count }

// Making an excerpt visits every effect, so each one serves for this many ticks.
const excerpt_ticks = 256

// The excerpt serves from `first_tick` to `last_tick`. A reading needs the two ticks before its
// own.
pub type Player {
  pub readonly platform: Platform,
  pub readonly cue: Cue,
  first_tick: Int,
  last_tick: Int,
  excerpt: Cue,
}
  claim Int.min_value() + 2 <= @first_tick
  claim identical(@excerpt, @cue.excerpt(@first_tick - 2, @last_tick, @platform.tick_hz))

pub fn Player.new(platform: Platform, cue: Cue) -> Player {
  claim identical(result.platform, platform) and identical(result.cue, cue)

  excerpt = cue.excerpt(-2, 0, platform.tick_hz)
  Player { platform, cue, first_tick: 0, last_tick: 0, excerpt }
}

// This takes ticks in any order, and is quick if they rise one at a time.
pub fn Player.readings_at(edit self, tick: Int) -> [Reading; leg_count] {
  claim identical(@platform, old @platform) and identical(@cue, old @cue)
  claim identical(result, motion.readings_at(@platform, @cue, tick))

  if not (@first_tick <= tick <= @last_tick) {
    (@first_tick, @last_tick) = (tick, tick + excerpt_ticks - 1)
    @excerpt = @cue.excerpt(@first_tick - 2, @last_tick, @platform.tick_hz)
  }

  proof excerpt_is_exact(@cue, @first_tick - 2, @last_tick, tick - 2, @platform.tick_hz)
  proof excerpt_is_exact(@cue, @first_tick - 2, @last_tick, tick - 1, @platform.tick_hz)
  proof excerpt_is_exact(@cue, @first_tick - 2, @last_tick, tick, @platform.tick_hz)
  motion.readings_at(@platform, @excerpt, tick)
}
