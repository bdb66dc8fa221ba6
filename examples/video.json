{
  "controls": [
    {"id": "video", "x": 0, "y": 0, "width": 400, "height": 300},
    {"id": "play", "x": 160, "y": 135, "width": 80, "height": 30}
  ]
}
