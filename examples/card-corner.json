{
  "controls": [
    {"id": "card", "x": 0, "y": 0, "width": 200, "height": 150},
    {"id": "close", "x": 170, "y": 6, "width": 24, "height": 24}
  ]
}
