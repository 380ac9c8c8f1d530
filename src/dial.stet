// The strengths that can be turned down, and what turning one leaves as it was.
import ./cue { Cue }
import ./handover
import ./input { Positive }
import ./layer { Layer, Percent }
import ./timings

// One of the strengths that a cue sheet gives: the whole cue's, or that of one of its layers.
pub type Dial = whole_cue | layer(Size)

pub fn Dial.setting(self, cue: Cue) -> Percent {
  match self {
    :whole_cue => cue.strength
    :layer(at) => cue.layers[at].strength
  }
}

// Returns the cue that the sheet would give if this strength were written in it.
pub fn Dial.turned_to(self, strength: Percent, take cue: Cue) -> Cue {
  claim if self is :whole_cue { identical(result, Cue { ..old cue, strength }) }
  claim if self is :layer(turned) {
    result.name == (old cue).name
      and result.strength == (old cue).strength
      and result.windows == (old cue).windows
      and result.layers.size == (old cue).layers.size
      and every at, layer in (old cue).layers {
        identical(result.layers[at], if at == turned { Layer { ..layer, strength } } else { layer })
      }
  }

  match self {
    :whole_cue => cue.strength = strength
    :layer(at) => cue.layers[at].strength = strength
  }

  cue
}

// The two cues have the same layers, but for the strength of one.
spec fn differ_in_strength(a: Cue, b: Cue, at: Int) -> Bool {
  a.strength == b.strength
    and 0 <= at < a.layers.size
    and a.layers.size == b.layers.size
    and every other, layer in a.layers {
      identical(
        b.layers[other],
        if other == at { Layer { ..layer, strength: b.layers[at].strength } } else { layer },
      )
    }
}

// An effect's strength changes neither a cue's length, nor its pose while that effect is silent.
pub proof fn silent_strength_is_ignored(a: Cue, b: Cue, at: Int, tick: Int, tick_hz: Positive) {
  require Int.min_value() <= tick <= Int.max_value()
  require differ_in_strength(a, b, at), not a.layers[at].plays_in(tick, tick, tick_hz)

  claim a.tick_count(tick_hz) == b.tick_count(tick_hz)
  claim identical(a.pose_at(tick, tick_hz), b.pose_at(tick, tick_hz))
}

// A strength that's tried has the handovers that the sheet would give if it were written there.
pub proof fn a_strength_keeps_the_marks(
  cue: Cue,
  dial: Dial,
  strength: Percent,
  tick_hz: Positive,
) {
  require handover.are_marked(cue.layers, tick_hz)

  claim if dial.turned_to(strength, cue) returns turned {
    handover.are_marked(turned.layers, tick_hz)
  }

  if dial.turned_to(strength, cue) returns turned {
    handover.same_handovers(cue.layers, turned.layers, tick_hz)
  }
}

// It makes no difference whether a timing is chosen before an effect is turned down, or after.
pub proof fn a_strength_keeps_the_timing(
  cue: Cue,
  timing: Int,
  at: Size,
  strength: Percent,
  tick_hz: Positive,
) {
  require at < cue.layers.size

  spec dial = Dial.layer(at)
  spec before = timings.timed_spec(cue, timing, tick_hz)
  claim if dial.turned_to(strength, cue) returns turned
      and dial.turned_to(strength, before) returns weaker {
    identical(timings.timed_spec(turned, timing, tick_hz), weaker)
  }

  if dial.turned_to(strength, cue) returns turned {
    after = timings.timed_spec(turned, timing, tick_hz)
    prove every other, layer in before.layers {
      identical(after.layers[other], Layer {
        ..layer,
        strength: turned.layers[other].strength,
        gives_way: after.layers[other].gives_way,
      }) and layer.strength == cue.layers[other].strength
    }

    handover.same_handovers(before.layers, after.layers, tick_hz)
  }
}
