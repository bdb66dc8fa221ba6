{
  "controls": [
    {"id": "save", "x": 0, "y": 0, "width": 80, "height": 30, "disabled": true},
    {"id": "undo", "x": 90, "y": 0, "width": 80, "height": 30, "disabled": true}
  ],
  "pins": [
    {"from": "save", "arrow": "right", "to": "undo"}
  ]
}
