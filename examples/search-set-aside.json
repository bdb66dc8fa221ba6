{
  "controls": [
    {"id": "search", "x": 0, "y": 0, "width": 300, "height": 32},
    {"id": "clear", "x": 272, "y": 4, "width": 24, "height": 24},
    {"id": "go", "x": 310, "y": 0, "width": 60, "height": 32},
    {"id": "back", "x": -40, "y": 0, "width": 32, "height": 32, "disabled": true}
  ],
  "pins": [
    {"from": "clear", "arrow": "left", "to": "back"}
  ]
}
