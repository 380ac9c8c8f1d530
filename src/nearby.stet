// Finds the few effects of a cue that matter to a timing, without visiting the others.
import ./cue { Cue }
import ./excerpt { Excerpt, has_same_pose }
import ./handover { are_marked }
import ./input { Positive }
import ./layer { Layer }
import ./sums { is_rising }
import ./timings { delayed_spec }

// The index lists layers by blocks of this many ticks. With smaller blocks, a long effect would be
// listed more often. With larger ones, a timing would sift through more effects that aren't near
// it. Only the speed depends on the size.
const block_ticks = 64

// This has the positions of a cue's layers. Each that stays put is listed under every block of
// ticks that it plays in.
pub type Index {
  pub readonly cue: Cue,
  pub readonly tick_hz: Positive,
  moving: List<Size>,
  by_block: ByBlock,
  fixed_tick_count: Int,  // The cue would last this long without the layers that move.
}
  claim every at in @moving { at < @cue.layers.size and @cue.layers[at].window is not none }
  claim every at, layer in @cue.layers {
    if layer.window is none { is_listed(@by_block, at, layer, @tick_hz) } else { @moving.has(at) }
  }
  claim @fixed_tick_count >= 3
  claim every layer in @cue.layers {
    layer.window is not none or layer.last_tick(@tick_hz) + 3 <= @fixed_tick_count
  }
  claim @fixed_tick_count == 3 or any layer in @cue.layers {
    layer.window is none and layer.last_tick(@tick_hz) + 3 == @fixed_tick_count
  }

type ByBlock = Map<Int, List<Size>>

spec fn is_listed(by_block: ByBlock, at: Int, layer: Layer, tick_hz: Positive) -> Bool {
  every block in layer.first_tick(tick_hz) / block_ticks
      ..layer.last_tick(tick_hz) / block_ticks + 1 {
    by_block.get(block) is some(listed) and listed.has(at)
  }
}

pub fn Index.new(cue: Cue, tick_hz: Positive) -> Index {
  claim identical(result.cue, cue) and identical(result.tick_hz, tick_hz)

  var moving = List<Size>(), by_block = ByBlock(), fixed_tick_count = 3
  for at, layer in cue.layers {
    invariant every seen in 0..at {
      if cue.layers[seen].window is none {
        is_listed(by_block, seen, cue.layers[seen], tick_hz)
      } else {
        moving.has(seen)
      }
    }

    if layer.window is not none {
      moving.push(at)
      continue
    }

    list_in_blocks(edit by_block, at, layer.first_tick(tick_hz), layer.last_tick(tick_hz))
    fixed_tick_count = max(fixed_tick_count, layer.last_tick(tick_hz) + 3)
  }

  Index { cue, tick_hz, moving, by_block, fixed_tick_count }
}

fn list_in_blocks(edit by_block: ByBlock, at: Size, first: Int, last: Int) {
  claim every block in first / block_ticks..last / block_ticks + 1 {
    by_block.get(block) is some(listed) and listed.has(at)
  }

  claim every block, before in old by_block {
    by_block.get(block) is some(listed) and every other in before { listed.has(other) }
  }

  for block in first / block_ticks..last / block_ticks + 1 {
    by_block.get_or_insert(block, []).push(at)
  }
}

// The touched ticks are those whose readings a moving effect has a part in. The excerpt has only
// the effects that those readings need, but the count of ticks is that of the whole timing.
pub data Nearby { excerpt: Excerpt, touched: Set<Int>, tick_count: Int }

pub fn Index.nearby(self, timing: Int) -> Nearby {
  proved require timing >= 0, not @cue.windows.is_empty() or are_marked(@cue.layers, @tick_hz)

  spec whole = timings.timed_spec(@cue, timing, @tick_hz)
  claim result.tick_count == whole.tick_count(@tick_hz)
  claim every at, layer in whole.layers {
    @cue.layers[at].window is none or is_touched(result.touched, layer, @tick_hz)
  }

  claim every tick in result.touched { 0 <= tick < result.tick_count }
  claim every tick in result.touched {
    every needed in tick - 2..tick + 1 {
      identical(result.excerpt.cue.pose_at(needed, @tick_hz), whole.pose_at(needed, @tick_hz))
    }
  }

  delays = timings.delays(@cue.windows, timing)
  moving = @moving.map(at => timings.delayed(@cue.layers[at], delays, @tick_hz))
  var excerpt = Excerpt(@cue, @near(moving))
  for edit layer in excerpt.cue.layers { layer = timings.delayed(layer, delays, @tick_hz) }

  excerpt.cue.layers = handover.mark(excerpt.cue.layers, @tick_hz)
  touched = touched_ticks(moving, @tick_hz)
  tick_count = max(@fixed_tick_count, excerpt.cue.tick_count(@tick_hz))

  prove every at, layer in whole.layers {
    identical(layer, Layer {
      ..delayed_spec(@cue.layers[at], delays, @tick_hz),
      gives_way: layer.gives_way,
    })
  }

  proof same_length(self, whole, excerpt, tick_count)
  proof touches_each_mover(self, whole, moving, touched)
  prove every tick in touched {
    every needed in tick - 2..tick + 1 {
      identical(excerpt.cue.pose_at(needed, @tick_hz), whole.pose_at(needed, @tick_hz))
    }
  } by {
    prove @has_all_at(excerpt.kept, needed)
    has_same_pose(excerpt, whole, needed, @tick_hz)
  }

  Nearby { excerpt, touched, tick_count }
}

spec fn same_ticks(a: Layer, b: Layer, tick_hz: Positive) -> Bool {
  a.first_tick(tick_hz) == b.first_tick(tick_hz) and a.last_tick(tick_hz) == b.last_tick(tick_hz)
}

proof fn same_length(index: Index, whole: Cue, excerpt: Excerpt, tick_count: Int) {
  spec hz = index.tick_hz

  require excerpt.has_layers_of(whole), whole.layers.size == index.cue.layers.size
  require tick_count == max(index.fixed_tick_count, excerpt.cue.tick_count(hz))
  require every at in index.moving { excerpt.kept.has(at) }
  require every at, layer in index.cue.layers {
    if layer.window is none { same_ticks(layer, whole.layers[at], hz) }
  }

  claim tick_count == whole.tick_count(hz)

  prove every position in excerpt.kept { whole.layers[position].last_tick(hz) + 3 <= tick_count }
}

proof fn touches_each_mover(index: Index, whole: Cue, moving: [Layer], touched: Set<Int>) {
  spec hz = index.tick_hz

  require whole.layers.size == index.cue.layers.size, moving.size == index.moving.size
  require every at, position in index.moving { same_ticks(moving[at], whole.layers[position], hz) }
  require every layer in moving { is_touched(touched, layer, hz) }

  claim every at, layer in whole.layers {
    index.cue.layers[at].window is none or is_touched(touched, layer, hz)
  }

  claim every layer in moving { layer.last_tick(hz) + 3 <= whole.tick_count(hz) }
}

// An effect has a part in the readings of its own ticks, and of the two after them.
pub spec fn is_touched(touched: Set<Int>, layer: Layer, tick_hz: Positive) -> Bool {
  every tick in layer.first_tick(tick_hz)..layer.last_tick(tick_hz) + 3 { touched.has(tick) }
}

fn touched_ticks(moving: [Layer], tick_hz: Positive) -> Set<Int> {
  claim every layer in moving { is_touched(result, layer, tick_hz) }
  claim every tick in result {
    any layer in moving {
      0 <= layer.first_tick(tick_hz) <= tick < layer.last_tick(tick_hz) + 3
    }
  }

  var touched = Set<Int>()
  for layer in moving {
    for tick in layer.first_tick(tick_hz)..layer.last_tick(tick_hz) + 3 { touched.add(tick) }
  }

  touched
}

// The positions include every layer that stays put and plays at this tick.
spec fn Index.has_all_at(self, positions: [Size], tick: Int) -> Bool {
  every at, layer in @cue.layers {
    if layer.window is none and layer.first_tick(@tick_hz) <= tick <= layer.last_tick(@tick_hz) {
      positions.has(at)
    }
  }
}

// Returns the positions of the layers that move, and of those that play within two ticks of one.
fn Index.near(self, moving: [Layer]) -> List<Size> {
  claim is_rising(result)
  claim every at in @moving { result.has(at) }
  claim every mover in moving {
    every tick in mover.first_tick(@tick_hz) - 2..mover.last_tick(@tick_hz) + 3 {
      @has_all_at(result, tick)
    }
  }

  var found = copy @moving
  for done, mover in moving {
    invariant every seen in moving[..done] {
      every tick in seen.first_tick(@tick_hz) - 2..seen.last_tick(@tick_hz) + 3 {
        @has_all_at(found, tick)
      }
    }

    found.append(@playing_in(mover.first_tick(@tick_hz) - 2, mover.last_tick(@tick_hz) + 2))
  }

  in_order(found)
}

// A layer is given once for each of the blocks that lists it.
fn Index.playing_in(self, first: Int, last: Int) -> List<Size> {
  claim every tick in first..last + 1 { @has_all_at(result, tick) }

  var listed = List<Size>()
  for block in first / block_ticks..last / block_ticks + 1 {
    invariant every seen in first / block_ticks..block {
      if @by_block.get(seen) is some(own) {
        every at in own { listed.has(at) }
      }
    }

    listed.extend(@by_block.get(block) else continue)
  }

  prove every tick in first..last + 1 { @has_all_at(listed, tick) } by {
    prove every at, layer in @cue.layers {
      if layer.window is none and layer.first_tick(@tick_hz) <= tick <= layer.last_tick(@tick_hz) {
        @by_block.get(tick / block_ticks) is some(own) and own.has(at)
      }
    }
  }

  listed.filter(at => @cue.layers[at].plays_in(first, last, @tick_hz))
}

fn in_order(positions: [Size]) -> List<Size> {
  claim is_rising(result)
  claim every at in positions { result.has(at) }

  Set.of(positions).keys().sorted()
}
