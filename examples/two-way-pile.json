{
  "controls": [
    {"id": "tag", "x": 120, "y": 80, "width": 60, "height": 40},
    {"id": "label", "x": 40, "y": 100, "width": 200, "height": 20},
    {"id": "photo", "x": 20, "y": 60, "width": 200, "height": 120},
    {"id": "note", "x": 40, "y": 20, "width": 180, "height": 120},
    {"id": "stamp", "x": 80, "y": 80, "width": 60, "height": 120}
  ]
}
