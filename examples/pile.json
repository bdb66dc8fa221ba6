{
  "controls": [
    {"id": "a", "x": 1, "y": 4, "width": 10, "height": 6},
    {"id": "b", "x": 4, "y": 3, "width": 8, "height": 3},
    {"id": "c", "x": 5, "y": 0, "width": 12, "height": 4},
    {"id": "d", "x": 2, "y": 1, "width": 8, "height": 6},
    {"id": "e", "x": 11, "y": 5, "width": 11, "height": 4}
  ]
}
