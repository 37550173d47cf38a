{
  "title": "K1 sprint, seed 7",
  "camera": {
    "column_ms": 1.0,
    "seconds": 8.000,
    "distance": 40.000,
    "height": 13.000,
    "rows": 800
  },
  "lane_width": 3.000,
  "boats": [
    {
      "lane": 1,
      "name": "Fen",
      "start": 9.307,
      "speeds": [
        {
          "at": 0.000,
          "speed": 4.830
        },
        {
          "at": 2.067,
          "speed": 4.176
        },
        {
          "at": 2.854,
          "speed": 2.923
        }
      ],
      "hull": {
        "length": 5.200,
        "beam": 0.420,
        "height": 0.240,
        "nose": "plumb",
        "paddlers": 1
      },
      "rhythm": [
        {
          "at": 0.000,
          "strokes_per_minute": 103
        },
        {
          "at": 2.067,
          "strokes_per_minute": 118
        },
        {
          "at": 2.854,
          "strokes_per_minute": 0
        }
      ],
      "phase": 0.137
    },
    {
      "lane": 2,
      "name": "Dev",
      "start": 9.897,
      "speeds": [
        {
          "at": 0.000,
          "speed": 5.046
        },
        {
          "at": 2.067,
          "speed": 4.531
        },
        {
          "at": 3.111,
          "speed": 4.712
        }
      ],
      "hull": {
        "length": 5.200,
        "beam": 0.420,
        "height": 0.240,
        "nose": "raked",
        "paddlers": 1
      },
      "rhythm": [
        {
          "at": 0.000,
          "strokes_per_minute": 128
        },
        {
          "at": 2.067,
          "strokes_per_minute": 110
        }
      ],
      "phase": 0.886
    },
    {
      "lane": 3,
      "name": "Ada",
      "start": 9.911,
      "speeds": [
        {
          "at": 0.000,
          "speed": 4.751
        },
        {
          "at": 2.070,
          "speed": 4.825
        },
        {
          "at": 3.157,
          "speed": 3.570
        }
      ],
      "hull": {
        "length": 5.200,
        "beam": 0.420,
        "height": 0.240,
        "nose": "raked",
        "paddlers": 1
      },
      "rhythm": [
        {
          "at": 0.000,
          "strokes_per_minute": 101
        },
        {
          "at": 2.070,
          "strokes_per_minute": 125
        },
        {
          "at": 3.157,
          "strokes_per_minute": 0
        }
      ],
      "phase": 0.840
    }
  ]
}
