{
  "controls": [
    {"id": "search", "x": 0, "y": 0, "width": 300, "height": 32},
    {"id": "compose", "x": 500, "y": 0, "width": 100, "height": 32},
    {"id": "mail1", "x": 0, "y": 50, "width": 600, "height": 40},
    {"id": "star1", "x": 520, "y": 58, "width": 24, "height": 24},
    {"id": "delete1", "x": 560, "y": 58, "width": 24, "height": 24},
    {"id": "mail2", "x": 0, "y": 94, "width": 600, "height": 40},
    {"id": "star2", "x": 520, "y": 102, "width": 24, "height": 24},
    {"id": "delete2", "x": 560, "y": 102, "width": 24, "height": 24}
  ],
  "pins": [
    {"from": "mail1", "arrow": "right", "to": "star1"},
    {"from": "star1", "arrow": "left", "to": "mail1"},
    {"from": "mail2", "arrow": "right", "to": "star2"},
    {"from": "star2", "arrow": "left", "to": "mail2"}
  ]
}
