{
  "cues": [
    {
      "name": "Any landing",
      "effects": [
        {"file": "effects/turbulence.csv"},
        {"file": "effects/touchdown.csv", "latest_start_s": 4}
      ]
    }
  ]
}
