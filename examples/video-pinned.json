{
  "controls": [
    {"id": "video", "x": 0, "y": 0, "width": 320, "height": 180},
    {"id": "play", "x": 140, "y": 70, "width": 40, "height": 40},
    {"id": "share", "x": 120, "y": 200, "width": 80, "height": 30}
  ],
  "pins": [
    {"from": "share", "arrow": "up", "to": "video"}
  ]
}
