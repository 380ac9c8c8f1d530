// A timing is one choice of start for each of a cue's windows. They're numbered from 0, in order of
// the first window's start, then of the second's, and so on. A cue with no window has one.
//
// `count`, `delays`, `delayed` and `timed` run. Each is proved to equal the function of the same
// name with `_spec`, which never runs. The two are written apart, so that one slip can't change
// both.
import ./cue { Cue, Window }
import ./handover
import ./input { Positive, Seconds }
import ./layer { Layer }
import ./ticks { tick_tolerance }

pub spec fn count_spec(windows: [Window]) -> Int {
  claim result >= 1

  last = windows.last() else return 1
  count_spec(windows[..windows.size - 1]) * last.start_count
}

pub fn count(windows: [Window]) -> Int {
  claim result == count_spec(windows)
  claim result >= 1 and (result == 1 or not windows.is_empty())

  var product = 1
  for window in windows { product *= window.start_count }

  product
}

// Has a delay for each window, and one that the window allows.
pub spec fn is_choice(windows: [Window], ticks: [Int]) -> Bool {
  ticks.size == windows.size and every at, window in windows { 0 <= ticks[at] < window.start_count }
}

// A timing's number has a digit for each window, in the base of that window's count of starts.
spec fn delays_spec(windows: [Window], number: Int) -> [Int] {
  claim result.size == windows.size
  claim number < 0 or is_choice(windows, result)

  last = windows.last() else return []
  delays_spec(windows[..windows.size - 1], number / last.start_count) + [number % last.start_count]
}

// Returns how many ticks a timing delays each window by.
pub fn delays(windows: [Window], timing: Int) -> List<Int> {
  claim result == delays_spec(windows, timing)
  claim timing < 0 or is_choice(windows, result)

  var ticks = List.filled(windows.size, 0), rest = timing
  for at, window in reverse windows {
    invariant delays_spec(windows[..at], rest) + ticks[at..] == delays_spec(windows, timing)

    ticks[at] = rest % window.start_count
    rest /= window.start_count
  }

  ticks
}

pub fn delayed_start(start: Seconds, ticks: Int, tick_hz: Positive) -> F64 {
  start + F64(ticks) / tick_hz
}

pub spec fn delayed_spec(layer: Layer, ticks: [Int], tick_hz: Positive) -> Layer {
  window = layer.window else return layer
  delay = ticks.get(window) else return layer
  if not (Int.min_value() <= delay <= Int.max_value()) { return layer }
  start = Seconds.of(delayed_start(layer.start, delay, tick_hz)) else return layer
  Layer { ..layer, start, window: none }
}

pub fn delayed(take layer: Layer, ticks: [Int], tick_hz: Positive) -> Layer {
  claim identical(result, delayed_spec(old layer, ticks, tick_hz))

  window = layer.window else return layer
  start = Seconds.of(delayed_start(layer.start, ticks[window], tick_hz))
    else panic("a sheet is refused if a start can be out of range")
  Layer { ..layer, start, window: none }
}

// Claims use this for a timing that's graded without ever being built in full.
pub spec fn timed_spec(cue: Cue, timing: Int, tick_hz: Positive) -> Cue {
  claim result.layers.size == cue.layers.size and result.strength == cue.strength
  claim cue.windows.is_empty() or handover.are_marked(result.layers, tick_hz)

  if cue.windows.is_empty() { return cue }

  ticks = delays_spec(cue.windows, timing)
  layers = cue.layers.map(layer => delayed_spec(layer, ticks, tick_hz))
  marked = layers.map(layer => Layer {
    ..layer,
    gives_way: any later in layers { handover.takes_last_tick(layer, later, tick_hz) },
  })

  handover.same_handovers(layers, marked, tick_hz)
  Cue { name: cue.name, layers: marked, strength: cue.strength }
}

// Returns the cue that the sheet would give if this timing's starts were written in it, in place of
// the windows.
pub fn timed(cue: Cue, timing: Int, tick_hz: Positive) -> Cue {
  claim result.windows.is_empty() and result.name == cue.name and result.strength == cue.strength
  claim result.layers.size == cue.layers.size
  claim identical(result, timed_spec(cue, timing, tick_hz))
  claim if cue.windows.is_empty() { identical(result, cue) }
  claim cue.windows.is_empty() or handover.are_marked(result.layers, tick_hz)

  // Each effect is as it was, but for being delayed by just what its window is.
  claim cue.windows.is_empty() or every at, layer in cue.layers {
    after = result.layers[at]
    identical(after, Layer {
      ..layer,
      start: after.start,
      gives_way: after.gives_way,
      window: none,
    })
      and if layer.window is some(window) {
        window < cue.windows.size
          and identical(
            F64(after.start),
            delayed_start(layer.start, delays(cue.windows, timing)[window], tick_hz),
          )
      } else {
        identical(after.start, layer.start)
      }
  }

  if cue.windows.is_empty() { return cue }

  ticks = delays(cue.windows, timing)
  layers = cue.layers.map(layer => delayed(layer, ticks, tick_hz))
  Cue { name: cue.name, layers: handover.mark(layers, tick_hz), strength: cue.strength }
}

// Returns the ticks of the longest timing, which is the one with the latest starts.
pub fn most_ticks(cue: Cue, tick_hz: Positive) -> Int {
  claim every timing in 0..count_spec(cue.windows) {
    timed_spec(cue, timing, tick_hz).tick_count(tick_hz) <= result
  }

  claim result == timed_spec(cue, count_spec(cue.windows) - 1, tick_hz).tick_count(tick_hz)

  last = count(cue.windows) - 1
  latest = timed(cue, last, tick_hz)
  proof last_has_the_latest_starts(cue.windows)
  prove every timing in 0..count_spec(cue.windows) {
    every at, layer in timed_spec(cue, timing, tick_hz).layers {
      layer.last_tick(tick_hz) <= latest.layers[at].last_tick(tick_hz)
    }
  } by {
    if not cue.windows.is_empty() {
      a_delay_ends_no_sooner(
        cue.layers[at],
        delays_spec(cue.windows, timing),
        delays_spec(cue.windows, last),
        layer,
        latest.layers[at],
        tick_hz,
      )
    }
  }

  latest.tick_count(tick_hz)
}

proof fn last_has_the_latest_starts(windows: [Window]) {
  claim every at, window in windows {
    delays_spec(windows, count_spec(windows) - 1)[at] == window.start_count - 1
  }

  if windows.size > 0 { last_has_the_latest_starts(windows[..windows.size - 1]) }
}

proof fn a_delay_ends_no_sooner(
  layer: Layer,
  ticks: [Int],
  most: [Int],
  early: Layer,
  late: Layer,
  tick_hz: Positive,
) {
  require ticks.size == most.size,
    every at, delay in ticks { 0 <= delay <= most[at] <= Int.max_value() }
  require identical(early.effect, layer.effect), identical(late.effect, layer.effect)
  require identical(early.start, delayed_spec(layer, ticks, tick_hz).start)
  require if layer.window is some(window) {
    window < most.size
      and identical(F64(late.start), delayed_start(layer.start, most[window], tick_hz))
  } else {
    identical(late.start, layer.start)
  }

  claim early.last_tick(tick_hz) <= late.last_tick(tick_hz)

  if layer.window is some(window) {
    prove 0.0 <= F64(ticks[window]) <= F64(most[window])
    prove 0.0 <= F64(ticks[window]) / tick_hz <= F64(most[window]) / tick_hz
    prove layer.start
      <= delayed_start(layer.start, ticks[window], tick_hz)
      <= delayed_start(layer.start, most[window], tick_hz)
  }

  prove early.start <= late.start
  prove early.ends(tick_hz) <= late.ends(tick_hz)
  prove (early.ends(tick_hz) + tick_tolerance).floor()
    <= (late.ends(tick_hz) + tick_tolerance).floor()
}

spec fn number_of(windows: [Window], ticks: [Int]) -> Int {
  if windows.is_empty() or ticks.is_empty() { return 0 }
  earlier = number_of(windows[..windows.size - 1], ticks[..ticks.size - 1])
  earlier * windows[windows.size - 1].start_count + ticks[ticks.size - 1]
}

// No combination of starts is left out.
pub proof fn every_choice_is_a_timing(windows: [Window], ticks: [Int]) {
  require is_choice(windows, ticks)

  claim 0 <= number_of(windows, ticks) < count_spec(windows)
  claim delays_spec(windows, number_of(windows, ticks)) == ticks

  if windows.size > 0 {
    every_choice_is_a_timing(windows[..windows.size - 1], ticks[..ticks.size - 1])
  }
}
