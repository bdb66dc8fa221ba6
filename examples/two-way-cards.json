{
  "controls": [
    {"id": "card1", "x": 0, "y": 50, "width": 200, "height": 150},
    {"id": "card2", "x": 220, "y": 50, "width": 200, "height": 150},
    {"id": "star2", "x": 390, "y": 56, "width": 24, "height": 24}
  ]
}
