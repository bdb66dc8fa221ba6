{
  "controls": [
    {"id": "photo", "x": 100, "y": 100, "width": 160, "height": 80},
    {"id": "title", "x": 120, "y": 100, "width": 140, "height": 60},
    {"id": "note", "x": 180, "y": 140, "width": 180, "height": 100}
  ]
}
