// Finds where one effect of a cue carries on from another, so that their pose isn't counted twice.
import ./cue { Cue }
import ./input { Positive }
import ./layer { Layer }
import ./pose
import ./ticks { is_same_moment }

// Strengths play no part in this, so a cue that's turned down keeps its handovers.
fn hands_over(earlier: Layer, later: Layer, tick_hz: Positive) -> Bool {
  is_same_moment(earlier.ends(tick_hz), later.begins(tick_hz))
    and earlier.begins(tick_hz) < later.begins(tick_hz)
    and earlier.effect.last().pose.is_off_neutral()
    and earlier.effect.last().pose.rounded() == later.effect.first().pose.rounded()
}

// Layers are looked up by their first or last ticks, since a cue may have too many to try each
// pair.
type ByTick = Map<Int, List<Layer>>

fn any_at(layers: ByTick, tick: Int, is_wanted: fn(Layer) -> Bool) -> Bool {
  layers.get(tick) is some(found) and found.any(layer => is_wanted(layer))
}

// This is a handover in which both effects would play the same tick.
pub fn takes_last_tick(earlier: Layer, later: Layer, tick_hz: Positive) -> Bool {
  hands_over(earlier, later, tick_hz)
    and earlier.last_tick(tick_hz) == later.first_tick(tick_hz) <= later.last_tick(tick_hz)
}

pub spec fn are_marked(layers: [Layer], tick_hz: Positive) -> Bool {
  every layer in layers {
    layer.gives_way == any later in layers { takes_last_tick(layer, later, tick_hz) }
  }
}

// Marks each layer whose last tick is played by one that it hands over to.
pub fn mark(layers: [Layer], tick_hz: Positive) -> List<Layer> {
  claim are_marked(result, tick_hz)
  claim result.size == layers.size
  claim every at, layer in layers {
    identical(result[at], Layer { ..layer, gives_way: result[at].gives_way })
  }

  by_first_tick = layers.group_by(layer => layer.first_tick(tick_hz))
  var marked = List<Layer>()
  for at, layer in layers {
    invariant marked.size == at
    invariant every done in 0..at {
      identical(marked[done], Layer { ..layers[done], gives_way: marked[done].gives_way })
        and marked[done].gives_way
          == any later in layers { takes_last_tick(layers[done], later, tick_hz) }
    }

    tick = layer.last_tick(tick_hz)
    gives_way = any_at(by_first_tick, tick, later => takes_last_tick(layer, later, tick_hz))

    // Looking in that one group finds just what looking at every layer would.
    prove if by_first_tick.get(tick) is some(group) {
      identical(group, layers.filter(later => later.first_tick(tick_hz) == tick))
    }

    prove if gives_way {
      any later in layers { takes_last_tick(layer, later, tick_hz) }
    }

    prove every later in layers {
      if takes_last_tick(layer, later, tick_hz) { gives_way }
    }

    marked.push(Layer { ..layer, gives_way })
  }

  proof same_handovers(layers, marked, tick_hz)
  marked
}

// Says whether the cabin jumps at a layer's first row, and at its last.
pub data Jumps { at_first: Bool, at_last: Bool }

// A row that's away from neutral is a jump, unless it's part of a handover at one strength. The two
// effects share a tick if that's on one, and otherwise have the ticks to either side.
pub fn jumps(cue: Cue, tick_hz: Positive) -> List<Jumps> {
  by_first_tick = cue.layers.group_by(layer => layer.first_tick(tick_hz))
  by_last_tick = cue.layers.group_by(layer => layer.last_tick(tick_hz))
  cue.layers.map(layer => {
    (first, last) = (layer.first_tick(tick_hz), layer.last_tick(tick_hz))
    at_first = layer.effect.first().pose.is_off_neutral() and not [first - 1, first].any(tick => {
      any_at(by_last_tick, tick, earlier => is_seamless(earlier, layer, tick_hz))
    })

    at_last = layer.effect.last().pose.is_off_neutral() and not [last, last + 1].any(tick => {
      any_at(by_first_tick, tick, later => is_seamless(layer, later, tick_hz))
    })

    Jumps { at_first, at_last }
  })
}

fn is_seamless(earlier: Layer, later: Layer, tick_hz: Positive) -> Bool {
  earlier.strength == later.strength and hands_over(earlier, later, tick_hz)
}

// Handovers go by the effects' rows and starts alone.
pub proof fn same_handovers(before: [Layer], after: [Layer], tick_hz: Positive) {
  require before.size == after.size
  require every at, layer in before {
    identical(after[at].effect, layer.effect) and identical(after[at].start, layer.start)
  }

  claim every at, layer in before {
    (any later in before { takes_last_tick(layer, later, tick_hz) })
      == any later in after { takes_last_tick(after[at], later, tick_hz) }
  }

  prove every at, layer in before {
    every other, later in before {
      takes_last_tick(layer, later, tick_hz) == takes_last_tick(after[at], after[other], tick_hz)
    }
  }
}

// The two proofs below depend on how times round, and a float gets coarser as it grows. At this
// tick it's still far finer than `tick_tolerance`, and a sheet's cues have to end long before.
const max_proved_tick = 1e12

// An effect adds nothing at a tick where one that it hands over to would play, and at any other
// tick it adds all that it would alone.
pub proof fn counts_once(layers: [Layer], at: Int, tick: Int, tick_hz: Positive) {
  require are_marked(layers, tick_hz), 0 <= at < layers.size
  require Int.min_value() <= tick <= Int.max_value(), layers[at].ends(tick_hz) <= max_proved_tick

  spec layer = layers[at]
  spec alone = Layer { ..layer, gives_way: false }
  spec is_taken_over = any later in layers {
    hands_over(layer, later, tick_hz)
      and later.first_tick(tick_hz) <= tick <= later.last_tick(tick_hz)
  }

  claim if is_taken_over { identical(layer.pose_at(tick, tick_hz), pose.neutral) }
  claim if not is_taken_over {
    identical(layer.pose_at(tick, tick_hz), alone.pose_at(tick, tick_hz))
  }

  prove every later in layers {
    if hands_over(layer, later, tick_hz) { layer.last_tick(tick_hz) <= later.first_tick(tick_hz) }
  } by {
    ticks_meet(layer, later, tick_hz)
  }
}

// Two effects that meet share one tick, or have the ticks to either side, with none left out.
pub proof fn ticks_meet(earlier: Layer, later: Layer, tick_hz: Positive) {
  require is_same_moment(earlier.ends(tick_hz), later.begins(tick_hz))
  require earlier.ends(tick_hz) <= max_proved_tick

  claim earlier.last_tick(tick_hz) <= later.first_tick(tick_hz)
  claim later.first_tick(tick_hz) <= earlier.last_tick(tick_hz) + 1
}
