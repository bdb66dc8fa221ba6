{
  "controls": [
    {"id": "a", "x": 0, "y": 0, "width": 50, "height": 40},
    {"id": "b", "x": 0, "y": 40, "width": 80, "height": 40},
    {"id": "c", "x": -10, "y": -10, "width": 70, "height": 60},
    {"id": "d", "x": 0, "y": 10, "width": 70, "height": 30}
  ]
}
