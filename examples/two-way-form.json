{
  "controls": [
    {"id": "name", "x": 0, "y": 0, "width": 400, "height": 32},
    {"id": "hint", "x": 0, "y": 44, "width": 100, "height": 18},
    {"id": "email", "x": 0, "y": 74, "width": 400, "height": 32},
    {"id": "password", "x": 0, "y": 118, "width": 350, "height": 32},
    {"id": "show", "x": 360, "y": 118, "width": 40, "height": 32},
    {"id": "submit", "x": 0, "y": 162, "width": 400, "height": 32}
  ]
}
