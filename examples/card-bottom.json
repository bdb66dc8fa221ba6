{
  "controls": [
    {"id": "card", "x": 0, "y": 0, "width": 200, "height": 150},
    {"id": "buy", "x": 70, "y": 110, "width": 80, "height": 30}
  ]
}
