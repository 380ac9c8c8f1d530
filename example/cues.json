{
  "cues": [
    {"name": "Turbulence", "effects": [{"file": "effects/turbulence.csv"}]},
    {"name": "Touchdown", "effects": [{"file": "effects/touchdown.csv"}]},
    {"name": "Steep climb", "effects": [{"file": "effects/climb.csv"}]},
    {
      "name": "Rough landing",
      "effects": [
        {"file": "effects/turbulence.csv"},
        {"file": "effects/touchdown.csv", "start_s": 1.9}
      ]
    }
  ]
}
