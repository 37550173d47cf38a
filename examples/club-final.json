{
  "title": "Club final",
  "camera": { "column_ms": 1, "height": 7 },
  "boats": [
    {
      "lane": 1, "name": "Ada", "start": 9.8,
      "speeds": [{ "at": 0, "speed": 4.6 }, { "at": 2, "speed": 5.2 }],
      "rhythm": [{ "at": 0, "strokes_per_minute": 105 }, { "at": 2, "strokes_per_minute": 135 }]
    },
    {
      "lane": 2, "name": "Bo", "start": 12.05,
      "speeds": [{ "at": 0, "speed": 4.8 }],
      "phase": 0.3
    },
    {
      "lane": 3, "name": "Cleo and Dev", "start": 10.998,
      "speeds": [{ "at": 0, "speed": 5.5 }],
      "hull": { "length": 6.5, "beam": 0.47, "paddlers": 2 }, "phase": 0.6
    },
    {
      "lane": 4, "name": "Eli, who stops paddling", "start": 9.03,
      "speeds": [{ "at": 0, "speed": 4.5 }, { "at": 2, "speed": 4.5 }, { "at": 3, "speed": 2.8 }],
      "rhythm": [{ "at": 1.9, "strokes_per_minute": 110 }, { "at": 2.2, "strokes_per_minute": 0 }],
      "hull": { "length": 4.9, "beam": 0.55, "nose": "raked" }, "phase": 0.1
    },
    {
      "lane": 5, "name": "Fen, in a playboat", "start": 4.5,
      "speeds": [{ "at": 0, "speed": 2.2 }],
      "rhythm": [{ "at": 0, "strokes_per_minute": 90 }],
      "hull": { "length": 1.9, "beam": 0.66, "height": 0.3, "nose": "round" }, "phase": 0.55
    }
  ]
}
