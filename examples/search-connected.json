{
  "controls": [
    {"id": "search", "x": 0, "y": 0, "width": 300, "height": 32},
    {"id": "clear", "x": 272, "y": 4, "width": 24, "height": 24},
    {"id": "help", "x": 0, "y": 40, "width": 100, "height": 20},
    {"id": "go", "x": 240, "y": 40, "width": 60, "height": 20}
  ]
}
