{
  "rooms": [
    {"name": "hall"},
    {"name": "kitchen"},
    {"name": "landing", "limit": 10},
    {"name": "study", "limit": 4}
  ],
  "doorways": [
    {"name": "front", "from": "outside", "to": "hall"},
    {"name": "passage", "from": "hall", "to": "kitchen"},
    {"name": "back", "from": "kitchen", "to": "outside"},
    {"name": "stairs", "from": "hall", "to": "landing"},
    {"name": "study-door", "from": "landing", "to": "study"}
  ],
  "areas": [{"name": "upstairs", "rooms": ["landing", "study"], "limit": 12}]
}
