// An excerpt is a cue with just some of another's effects. It's quicker to play, and while the
// others are silent it has exactly the same pose.
import ./cue { Cue }
import ./handover { are_marked, takes_last_tick }
import ./input { Positive }
import ./layer { Layer }
import ./motion
import ./platform { Platform }
import ./sums { is_rising, the_rest_add_nothing }

// `kept` has the position that each of this cue's layers has in the whole one. They keep that
// order, since adding poses in another could round differently.
pub data Excerpt { cue: Cue, kept: List<Size> }

pub fn Excerpt.new(whole: Cue, take kept: List<Size>) -> Excerpt {
  proved require is_rising(kept)

  claim result.kept == old kept
  claim result.has_layers_of(whole) and result.has_marks_of(whole)

  layers = kept.map(at => whole.layers[at])
  Excerpt { cue: Cue { name: whole.name, layers, strength: whole.strength }, kept }
}

pub fn Excerpt.matching(whole: Cue, is_kept: fn(Layer) -> Bool) -> Excerpt {
  claim every at, layer in whole.layers { result.kept.has(at) == is_kept(layer) }
  claim result.has_layers_of(whole) and result.has_marks_of(whole)

  var kept = List<Size>()
  for at, layer in whole.layers {
    if is_kept(layer) { kept.push(at) }
  }

  Excerpt(whole, kept)
}

// The layers are the whole cue's, but for which of them give way.
pub spec fn Excerpt.has_layers_of(self, whole: Cue) -> Bool {
  @cue.strength == whole.strength
    and @cue.layers.size == @kept.size
    and is_rising(@kept)
    and every at, position in @kept {
      position < whole.layers.size and identical(@cue.layers[at], Layer {
        ..whole.layers[position],
        gives_way: @cue.layers[at].gives_way,
      })
    }
}

spec fn Excerpt.has_marks_of(self, whole: Cue) -> Bool {
  @cue.layers.size == @kept.size and every at, position in @kept {
    position < whole.layers.size and @cue.layers[at].gives_way == whole.layers[position].gives_way
  }
}

// An excerpt may keep the whole cue's handovers, or have just those among its own layers.
pub spec fn Excerpt.is_of(self, whole: Cue, tick_hz: Positive) -> Bool {
  @has_layers_of(whole)
    and (@has_marks_of(whole)
      or (are_marked(whole.layers, tick_hz) and are_marked(@cue.layers, tick_hz)))
}

// The effects that are left out are silent from tick `first` to tick `last`.
pub spec fn Excerpt.covers(self, whole: Cue, first: Int, last: Int, tick_hz: Positive) -> Bool {
  every at, layer in whole.layers {
    @kept.has(at) or last < layer.first_tick(tick_hz) or layer.last_tick(tick_hz) < first
  }
}

// At a tick that it covers, an excerpt has exactly the whole cue's pose, handovers and all.
pub proof fn has_same_pose(excerpt: Excerpt, whole: Cue, tick: Int, tick_hz: Positive) {
  require Int.min_value() <= tick <= Int.max_value()
  require excerpt.is_of(whole, tick_hz), excerpt.covers(whole, tick, tick, tick_hz)

  claim identical(excerpt.cue.pose_at(tick, tick_hz), whole.pose_at(tick, tick_hz))

  all_poses = whole.layers.map(layer => layer.pose_at(tick, tick_hz))
  kept_poses = excerpt.cue.layers.map(layer => layer.pose_at(tick, tick_hz))
  prove every at, position in excerpt.kept { identical(kept_poses[at], all_poses[position]) } by {
    layer_has_same_pose(excerpt, whole, at, tick, tick_hz)
  }

  the_rest_add_nothing(all_poses, kept_poses, excerpt.kept)
}

proof fn layer_has_same_pose(excerpt: Excerpt, whole: Cue, at: Int, tick: Int, tick_hz: Positive) {
  require Int.min_value() <= tick <= Int.max_value(), 0 <= at < excerpt.kept.size
  require excerpt.is_of(whole, tick_hz), excerpt.covers(whole, tick, tick, tick_hz)

  spec (own, original) = (excerpt.cue.layers[at], whole.layers[excerpt.kept[at]])
  claim identical(own.pose_at(tick, tick_hz), original.pose_at(tick, tick_hz))

  if tick == original.last_tick(tick_hz) and not excerpt.has_marks_of(whole) {
    prove every other, position in excerpt.kept {
      takes_last_tick(own, excerpt.cue.layers[other], tick_hz)
        == takes_last_tick(original, whole.layers[position], tick_hz)
    }

    prove every other, later in whole.layers {
      if takes_last_tick(original, later, tick_hz) { excerpt.kept.has(other) }
    }

    prove own.gives_way == original.gives_way
  }
}

// A reading needs the poses at its own tick and the two before.
pub proof fn has_same_readings(excerpt: Excerpt, whole: Cue, platform: Platform, tick: Int) {
  spec hz = platform.tick_hz

  require Int.min_value() + 2 <= tick <= Int.max_value()
  require excerpt.is_of(whole, hz), excerpt.covers(whole, tick - 2, tick, hz)

  claim identical(
    motion.readings_at(platform, excerpt.cue, tick),
    motion.readings_at(platform, whole, tick),
  )

  has_same_pose(excerpt, whole, tick - 2, hz)
  has_same_pose(excerpt, whole, tick - 1, hz)
  has_same_pose(excerpt, whole, tick, hz)
}
