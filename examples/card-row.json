{
  "controls": [
    {"id": "card0", "x": 0, "y": 0, "width": 200, "height": 150},
    {"id": "photo0", "x": 10, "y": 10, "width": 180, "height": 100},
    {"id": "more0", "x": 174, "y": 65, "width": 20, "height": 20},
    {"id": "card1", "x": 220, "y": 0, "width": 200, "height": 150},
    {"id": "photo1", "x": 230, "y": 10, "width": 180, "height": 100},
    {"id": "more1", "x": 394, "y": 65, "width": 20, "height": 20},
    {"id": "card2", "x": 440, "y": 0, "width": 200, "height": 150},
    {"id": "photo2", "x": 450, "y": 10, "width": 180, "height": 100},
    {"id": "more2", "x": 614, "y": 65, "width": 20, "height": 20},
    {"id": "card3", "x": 660, "y": 0, "width": 200, "height": 150},
    {"id": "photo3", "x": 670, "y": 10, "width": 180, "height": 100},
    {"id": "more3", "x": 834, "y": 65, "width": 20, "height": 20},
    {"id": "card4", "x": 880, "y": 0, "width": 200, "height": 150},
    {"id": "photo4", "x": 890, "y": 10, "width": 180, "height": 100},
    {"id": "more4", "x": 1054, "y": 65, "width": 20, "height": 20},
    {"id": "card5", "x": 1100, "y": 0, "width": 200, "height": 150},
    {"id": "photo5", "x": 1110, "y": 10, "width": 180, "height": 100},
    {"id": "more5", "x": 1274, "y": 65, "width": 20, "height": 20}
  ]
}
