import ./fixtures { heave_layer, upright_platform }
import ./layer { Layer }

test "an effect is played in full, wherever it falls against an excerpt's ends" {
  platform = upright_platform()
  start = each(excerpt_ticks - 6..excerpt_ticks + 3)
  blip = Layer { ..heave_layer([5, 7]), start: F64(start) / 10.0 }
  var player = Player(platform, Cue { name: "blip", layers: [blip, heave_layer([0, 0])] })

  var accelerations = List<F64>()
  for tick in 0..start + 5 { accelerations.push(player.readings_at(tick)[0].acceleration) }
  expect accelerations == List.filled(start, 0.0) + [500.0, -300.0, -900.0, 700.0, 0.0]
}
