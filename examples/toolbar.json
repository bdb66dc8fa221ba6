{
  "controls": [
    {"id": "bold", "x": 0, "y": 0, "width": 40, "height": 40},
    {"id": "italic", "x": 50, "y": 0, "width": 40, "height": 40},
    {"id": "link", "x": 100, "y": 0, "width": 40, "height": 40},
    {"id": "text", "x": 0, "y": 50, "width": 140, "height": 80}
  ],
  "pins": [
    {"from": "text", "arrow": "up", "to": "bold"},
    {"from": "italic", "arrow": "right", "to": "(none)"},
    {"from": "bold", "arrow": "down", "to": "text"}
  ]
}
