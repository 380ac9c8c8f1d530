// A timing is one choice of start for each of a cue's windows. They're numbered from 0, in order of
// the first window's start, then of the second's, and so on. A cue with no window has one.
import ./cue { Cue, Layer, Window }
import ./handover
import ./input { Positive, Seconds }

pub fn count(windows: [Window]) -> Int {
  var product = 1
  for window in windows { product *= window.start_count }
  product
}

// Returns how many ticks a timing delays each window by.
pub fn delays(windows: [Window], timing: Int) -> List<Int> {
  var ticks = List.filled(windows.size, 0), rest = timing
  for at, window in reverse windows {
    ticks[at] = rest % window.start_count
    rest /= window.start_count
  }

  ticks
}

pub fn delayed_start(start: Seconds, ticks: Int, tick_hz: Positive) -> F64 {
  start + F64(ticks) / tick_hz
}

fn delayed(layer: Layer, ticks: [Int], tick_hz: Positive) -> Layer {
  window = layer.window else return layer
  start = Seconds.of(delayed_start(layer.start, ticks[window], tick_hz))
    else panic("a sheet is refused if a start can be out of range")
  Layer { ..layer, start, window: none }
}

// Returns the cue that the sheet would give if this timing's starts were written in it, in place of
// the windows.
pub fn timed(cue: Cue, timing: Int, tick_hz: Positive) -> Cue {
  if cue.windows.is_empty() { return cue }

  ticks = delays(cue.windows, timing)
  layers = cue.layers.map(layer => delayed(layer, ticks, tick_hz))
  Cue { name: cue.name, layers: handover.mark(layers, tick_hz), strength: cue.strength }
}
