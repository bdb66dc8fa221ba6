{
  "controls": [
    {"id": "search", "x": 0, "y": 0, "width": 300, "height": 32},
    {"id": "tag", "x": 4, "y": 4, "width": 60, "height": 24},
    {"id": "clear", "x": 272, "y": 4, "width": 24, "height": 24}
  ]
}
