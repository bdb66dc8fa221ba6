{
  "controls": [
    {"id": "tile", "x": 0, "y": 0, "width": 100, "height": 100},
    {"id": "star", "x": 70, "y": 70, "width": 20, "height": 20}
  ]
}
