{
  "controls": [
    {"id": "card1", "x": 0, "y": 0, "width": 200, "height": 150},
    {"id": "close1", "x": 170, "y": 6, "width": 24, "height": 24},
    {"id": "card2", "x": 220, "y": 0, "width": 200, "height": 150},
    {"id": "close2", "x": 390, "y": 6, "width": 24, "height": 24}
  ]
}
