{
  "outline": [
    {
      "at": {
        "x": 0,
        "y": -20000
      },
      "is_corner": true
    },
    {
      "at": {
        "x": 7000,
        "y": -8500
      },
      "is_corner": false
    },
    {
      "at": {
        "x": 13000,
        "y": 7000
      },
      "is_corner": false
    },
    {
      "at": {
        "x": 0,
        "y": 20000
      },
      "is_corner": false
    }
  ],
  "margin": 0.2,
  "plate": {
    "alloy": "gold_18k",
    "thickness": 1.2
  },
  "parts": [
    {
      "form": {
        "main_stone": {
          "x": 0,
          "y": 6000
        }
      },
      "kind": "emerald",
      "largest": 7,
      "smallest": 7
    },
    {
      "form": {
        "cluster": {
          "center": {
            "x": 0,
            "y": 6000
          },
          "rings": 1
        }
      },
      "kind": "diamond",
      "largest": 1.75,
      "smallest": 1
    },
    {
      "form": "border",
      "kind": "diamond",
      "largest": 1.5,
      "smallest": 1
    },
    {
      "form": {
        "row": {
          "knots": [
            {
              "at": {
                "x": 0,
                "y": 14000
              },
              "is_corner": false
            },
            {
              "at": {
                "x": 6300,
                "y": 10900
              },
              "is_corner": false
            },
            {
              "at": {
                "x": 7400,
                "y": 3000
              },
              "is_corner": false
            }
          ],
          "taper": "ends"
        }
      },
      "kind": "ruby",
      "largest": 2.5,
      "smallest": 1.25
    },
    {
      "form": {
        "row": {
          "knots": [
            {
              "at": {
                "x": 0,
                "y": -2000
              },
              "is_corner": false
            },
            {
              "at": {
                "x": 0,
                "y": -12000
              },
              "is_corner": false
            }
          ],
          "taper": "tail"
        }
      },
      "kind": "ruby",
      "largest": 3,
      "smallest": 1.25
    },
    {
      "form": "pave",
      "kind": "diamond",
      "largest": 1.35,
      "smallest": 1
    }
  ]
}