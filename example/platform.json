{
  "tick_hz": 50,
  "pivot_mm": [0, 0, 1500],
  "limits": {
    "min_length_mm": 1500,
    "max_length_mm": 2050,
    "max_speed_mm_s": 500,
    "max_acceleration_mm_s2": 6000
  },
  "legs": [
    {"base_mm": [1477.2, 260.5, 0], "cabin_mm": [707.1, 842.6, 0]},
    {"base_mm": [-513.0, 1409.5, 0], "cabin_mm": [376.2, 1033.7, 0]},
    {"base_mm": [-964.2, 1149.1, 0], "cabin_mm": [-1083.3, 191.0, 0]},
    {"base_mm": [-964.2, -1149.1, 0], "cabin_mm": [-1083.3, -191.0, 0]},
    {"base_mm": [-513.0, -1409.5, 0], "cabin_mm": [376.2, -1033.7, 0]},
    {"base_mm": [1477.2, -260.5, 0], "cabin_mm": [707.1, -842.6, 0]}
  ]
}
