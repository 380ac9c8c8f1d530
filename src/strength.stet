// Finds a reduced strength at which a cue passes.
import ./cue { Cue }
import ./dial { Dial, a_strength_keeps_the_timing, silent_strength_is_ignored }
import ./layer { Percent }
import ./passing { are_within, tick_passes, timing_passes }
import ./platform { Platform }
import ./player { Player }
import ./survey
import ./timings { timed }

pub data Suggestion { dial: Dial, strength: Percent }

// The simulator's controls can only set a strength that's a multiple of this.
pub type Step = Int where 1 <= it <= 50

// Looks from `start` to the cue's end, and then from tick 0 up to `start`.
fn next_failing_tick(platform: Platform, cue: Cue, start: Int) -> Int? {
  claim (result is none)
    == every tick in 0..cue.tick_count(platform.tick_hz) { tick_passes(platform, cue, tick) }

  tick_count = cue.tick_count(platform.tick_hz)
  split = start.clamp(0, tick_count)
  failing_tick_in(platform, cue, split, tick_count) else failing_tick_in(platform, cue, 0, split)
}

fn failing_tick_in(platform: Platform, cue: Cue, start: Int, end: Int) -> Int? {
  claim (result is none) == every tick in start..end { tick_passes(platform, cue, tick) }

  var player = Player(platform, cue)
  for tick in start..end {
    passes = are_within(platform, player.readings_at(tick))
    prove passes == tick_passes(platform, cue, tick)
    if not passes { return tick }
  }

  none
}

pub spec fn passes_at(platform: Platform, cue: Cue, dial: Dial, strength: Percent) -> Bool {
  dial.turned_to(strength, cue) returns _ and every timing in 0..timings.count_spec(cue.windows) {
    timing_passes(platform, dial.turned_to(strength, cue), timing)
  }
}

// Returns the highest multiple of the step below the dial's setting that passes.
//
// This tries each in turn, because a weaker cue can fail where a stronger one passes, as when one
// effect cancels another. So a binary search would be wrong, and so would rounding down a strength
// that passes. To keep that quick, each run starts at the tick where the one before it failed, so
// all of them together only go around the cue a few times. And the timings are only surveyed at a
// strength that mends the worst one found so far.
fn highest_passing(
  platform: Platform,
  cue: Cue,
  dial: Dial,
  worst_tick: Int,
  worst_timing: Int,
  step: Step,
) -> Percent? {
  require 0 <= worst_timing < timings.count(cue.windows)

  claim if result is some(found) {
    found < dial.setting(cue) and found % step == 0 and passes_at(platform, cue, dial, found)
  }

  claim every higher in (result else 0) + 1..dial.setting(cue) {
    if higher % step == 0 { not passes_at(platform, cue, dial, higher) }
  }

  var tick = worst_tick, timing = worst_timing
  for strength in reverse 1..dial.setting(cue) {
    invariant 0 <= timing < timings.count(cue.windows)

    if strength % step != 0 { continue }
    weaker = dial.turned_to(strength, copy cue)  // The copy shares its effects.
    if next_failing_tick(platform, timed(weaker, timing, platform.tick_hz), tick) is some(failing) {
      tick = failing
      continue
    }

    prove timing_passes(platform, weaker, timing)
    if weaker.windows.is_empty() { return strength }
    surveyed = survey.run(platform, weaker)
    if surveyed.failed == 0 { return strength }
    timing = surveyed.worst_timing
  }

  none
}

// No strength of an effect can mend a tick whose readings that effect has no part in.
fn fails_without(platform: Platform, cue: Cue, at: Size, tick: Int) -> Bool {
  require at < cue.layers.size, cue.windows.is_empty()
  proved require 0 <= tick < cue.tick_count(platform.tick_hz), not tick_passes(platform, cue, tick)

  claim if result {
    every strength: Percent { not passes_at(platform, cue, :layer(at), strength) }
  }

  if cue.layers[at].plays_in(tick - 2, tick, platform.tick_hz) { return false }

  prove every strength: Percent { not passes_at(platform, cue, :layer(at), strength) } by {
    spec weaker = Dial.layer(at).turned_to(strength, cue)
    silent_strength_is_ignored(cue, weaker, at, tick - 2, platform.tick_hz)
    silent_strength_is_ignored(cue, weaker, at, tick - 1, platform.tick_hz)
    silent_strength_is_ignored(cue, weaker, at, tick, platform.tick_hz)
    prove not tick_passes(platform, weaker, tick)
    prove not timing_passes(platform, weaker, 0)
  }

  true
}

spec fn has_dial(suggestions: [Suggestion], dial: Dial) -> Bool {
  any each in suggestions { each.dial == dial }
}

// Each suggestion mends the cue by itself. The worst tick and timing only make the search quicker.
pub fn suggest(
  platform: Platform,
  cue: Cue,
  worst_tick: Int,
  worst_timing: Int = 0,
  step: Step = 1,
) -> List<Suggestion> {
  require 0 <= worst_timing < timings.count(cue.windows)

  claim every each in result {
    each.strength < each.dial.setting(cue) and passes_at(platform, cue, each.dial, each.strength)
  }

  claim every each in result { each.strength % step == 0 }

  claim every each in result {
    every higher in each.strength + 1..each.dial.setting(cue) {
      if higher % step == 0 { not passes_at(platform, cue, each.dial, higher) }
    }
  }

  // If the whole cue passes at any lower multiple of the step, there's a suggestion for it.
  claim every lower in 1..cue.strength {
    if lower % step == 0 and passes_at(platform, cue, :whole_cue, lower) {
      has_dial(result, :whole_cue)
    }
  }

  // The same goes for each effect, unless it plays alone and the whole cue has a suggestion.
  claim every at, layer in cue.layers {
    every lower in 1..layer.strength {
      if lower % step == 0 and passes_at(platform, cue, :layer(at), lower) {
        has_dial(result, :layer(at)) or (cue.layers.size == 1 and has_dial(result, :whole_cue))
      }
    }
  }

  var suggestions = List<Suggestion>()
  if highest_passing(platform, cue, :whole_cue, worst_tick, worst_timing, step) is some(strength) {
    suggestions.push(Suggestion { dial: :whole_cue, strength })

    // Turning down a lone effect would be the same advice again.
    if cue.layers.size == 1 { return suggestions }
  }

  // An effect that's silent at a failing tick can't mend the cue, so its strengths needn't be
  // tried. The worst tick nearly always fails, but a leg that's barely past a limit can tie with an
  // earlier one that's exactly at its own. Then no effect is ruled out.
  worst_case = timed(cue, worst_timing, platform.tick_hz)
  worst_tick_fails = 0 <= worst_tick < worst_case.tick_count(platform.tick_hz)
    and not tick_passes(platform, worst_case, worst_tick)
  for at in 0..cue.layers.size {
    if worst_tick_fails and fails_without(platform, worst_case, at, worst_tick) {
      prove every lower: Percent { not passes_at(platform, cue, :layer(at), lower) } by {
        a_timing_decides(platform, cue, worst_timing, at, lower)
      }

      continue
    }

    if highest_passing(platform, cue, :layer(at), worst_tick, worst_timing, step)
        is some(strength) {
      suggestions.push(Suggestion { dial: :layer(at), strength })
    }
  }

  suggestions
}

// A strength that fails in one timing doesn't pass.
proof fn a_timing_decides(platform: Platform, cue: Cue, timing: Int, at: Size, strength: Percent) {
  require 0 <= timing < timings.count_spec(cue.windows), timing <= Int.max_value()
  require at < cue.layers.size

  spec spec_cue = timings.timed_spec(cue, timing, platform.tick_hz)
  claim if passes_at(platform, cue, :layer(at), strength) {
    passes_at(platform, spec_cue, :layer(at), strength)
  }

  a_strength_keeps_the_timing(cue, timing, at, strength, platform.tick_hz)
}
