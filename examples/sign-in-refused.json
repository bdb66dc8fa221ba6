{
  "controls": [
    {"id": "email", "x": 0, "y": 0, "width": 300, "height": 30},
    {"id": "password", "x": 0, "y": 40, "width": 300, "height": 30},
    {"id": "forgot", "x": 200, "y": 80, "width": 100, "height": 20},
    {"id": "sign-in", "x": 0, "y": 120, "width": 300, "height": 30},
    {"id": "passkey", "x": 0, "y": 160, "width": 300, "height": 30, "disabled": true},
    {"id": "register", "x": 0, "y": 200, "width": 300, "height": 30}
  ],
  "pins": [
    {"from": "sign-in", "arrow": "up", "to": "password"},
    {"from": "email", "arrow": "left", "to": "(none)"},
    {"from": "password", "arrow": "down", "to": "sign-in"},
    {"from": "register", "arrow": "up", "to": "sign-in"},
    {"from": "email", "arrow": "down", "to": "password"}
  ]
}
