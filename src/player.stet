// Measures the legs at one tick after another, without visiting every effect of the cue each time.
import ./cue { Cue }
import ./excerpt { Excerpt, has_same_readings }
import ./input { Positive }
import ./motion { Reading }
import ./platform { Platform, leg_count }

// Making an excerpt visits every effect, so each one serves for this many ticks.
const excerpt_ticks = 256

// The excerpt serves from `first_tick` to `last_tick`. A reading needs the two ticks before its
// own.
pub type Player {
  pub readonly platform: Platform,
  pub readonly cue: Cue,
  first_tick: Int,
  last_tick: Int,
  excerpt: Excerpt,
}
  claim Int.min_value() + 2 <= @first_tick
  claim @excerpt.is_of(@cue, @platform.tick_hz)
  claim @excerpt.covers(@cue, @first_tick - 2, @last_tick, @platform.tick_hz)

pub fn Player.new(platform: Platform, cue: Cue) -> Player {
  claim identical(result.platform, platform) and identical(result.cue, cue)

  // No effect plays before tick 0, and the first reading replaces this excerpt.
  Player { platform, cue, first_tick: 0, last_tick: -1, excerpt: Excerpt(cue, []) }
}

// This takes ticks in any order, and is quick if they rise one at a time.
pub fn Player.readings_at(edit self, tick: Int) -> [Reading; leg_count] {
  claim identical(@platform, old @platform) and identical(@cue, old @cue)
  claim identical(result, motion.readings_at(@platform, @cue, tick))

  if not (@first_tick <= tick <= @last_tick) {
    (@first_tick, @last_tick) = (tick, tick + excerpt_ticks - 1)
    @excerpt = playing_in(@cue, @first_tick - 2, @last_tick, @platform.tick_hz)
  }

  proof has_same_readings(@excerpt, @cue, @platform, tick)
  motion.readings_at(@platform, @excerpt.cue, tick)
}

fn playing_in(cue: Cue, first: Int, last: Int, tick_hz: Positive) -> Excerpt {
  Excerpt.matching(cue, layer => layer.plays_in(first, last, tick_hz))
}
