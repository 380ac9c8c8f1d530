// Finds where one effect of a cue carries on from another, so that their pose isn't counted twice.
import ./cue { Cue, Layer, is_same_moment }
import ./input { Positive }

// Strengths play no part in this, so a cue that's turned down keeps its handovers.
fn hands_over(earlier: Layer, later: Layer, tick_hz: Positive) -> Bool {
  is_same_moment(earlier.ends(tick_hz), later.begins(tick_hz))
    and earlier.begins(tick_hz) < later.begins(tick_hz)
    and earlier.effect.last().pose.is_off_neutral()
    and earlier.effect.last().pose.rounded() == later.effect.first().pose.rounded()
}

// Layers are looked up by their first or last ticks, since a cue may have too many to try each
// pair.
type ByTick = Map<Int, List<Layer>>

fn any_at(layers: ByTick, tick: Int, is_wanted: fn(Layer) -> Bool) -> Bool {
  layers.get(tick) is some(found) and found.any(layer => is_wanted(layer))
}

// Marks each layer whose last tick is played by one that it hands over to.
pub fn mark(layers: [Layer], tick_hz: Positive) -> List<Layer> {
  by_first_tick = layers.group_by(layer => layer.first_tick(tick_hz))
  layers.map(layer => {
    tick = layer.last_tick(tick_hz)
    gives_way = any_at(by_first_tick, tick, later => {
      hands_over(layer, later, tick_hz) and later.plays_in(tick, tick, tick_hz)
    })

    Layer { ..layer, gives_way }
  })
}

// Says whether the cabin jumps at a layer's first row, and at its last.
pub data Jumps { at_first: Bool, at_last: Bool }

// A row that's away from neutral is a jump, unless it's part of a handover at one strength. The two
// effects share a tick if that's on one, and otherwise have the ticks to either side.
pub fn jumps(cue: Cue, tick_hz: Positive) -> List<Jumps> {
  by_first_tick = cue.layers.group_by(layer => layer.first_tick(tick_hz))
  by_last_tick = cue.layers.group_by(layer => layer.last_tick(tick_hz))
  cue.layers.map(layer => {
    (first, last) = (layer.first_tick(tick_hz), layer.last_tick(tick_hz))
    at_first = layer.effect.first().pose.is_off_neutral() and not [first - 1, first].any(tick => {
      any_at(by_last_tick, tick, earlier => is_seamless(earlier, layer, tick_hz))
    })

    at_last = layer.effect.last().pose.is_off_neutral() and not [last, last + 1].any(tick => {
      any_at(by_first_tick, tick, later => is_seamless(layer, later, tick_hz))
    })

    Jumps { at_first, at_last }
  })
}

fn is_seamless(earlier: Layer, later: Layer, tick_hz: Positive) -> Bool {
  earlier.strength == later.strength and hands_over(earlier, later, tick_hz)
}
