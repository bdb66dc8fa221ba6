{
  "controls": [
    {"id": "a", "x": 120, "y": 120, "width": 20, "height": 20},
    {"id": "b", "x": 0, "y": 0, "width": 340, "height": 320},
    {"id": "c", "x": 120, "y": 80, "width": 20, "height": 20},
    {"id": "d", "x": 120, "y": 60, "width": 60, "height": 60},
    {"id": "e", "x": 120, "y": 120, "width": 100, "height": 80},
    {"id": "f", "x": 140, "y": 100, "width": 20, "height": 40}
  ],
  "pins": [
    {"from": "c", "arrow": "down", "to": "(none)"},
    {"from": "d", "arrow": "down", "to": "a"},
    {"from": "e", "arrow": "up", "to": "(none)"}
  ]
}
