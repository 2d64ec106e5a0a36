{
  "materials": {
    "log":         {"symbol": "#", "insulation": 28, "sheds_snow": true},
    "cracked log": {"symbol": "c", "insulation": 18, "sheds_snow": true, "leak": 50},
    "turf":        {"symbol": "t", "insulation": 35, "sheds_snow": true},
    "earth":       {"symbol": "e", "insulation": 8, "sheds_snow": true},
    "plank":       {"symbol": "=", "insulation": 8},
    "window":      {"symbol": "w", "insulation": 8},
    "door":        {"symbol": "D", "insulation": 12, "leak": 5},
    "flue":        {"symbol": "f", "insulation": 12, "sheds_snow": true, "vents_smoke": true}
  },
  "furnishings": {
    "bed": {},
    "bench": {},
    "shelf": {},
    "stove": {"heat": 700, "smokes": true},
    "sauna stove": {"heat": 750, "smokes": true}
  },
  "room_types": [
    {
      "name": "sauna",
      "needs": {"sauna stove": 1, "bench": 1},
      "max_cells": 24,
      "min_insulation": 8,
      "max_draft": 50,
      "min_temperature": 60
    },
    {
      "name": "bedroom",
      "needs": {"bed": 1},
      "min_cells": 12,
      "min_insulation": 8,
      "max_draft": 50,
      "min_temperature": 16,
      "max_temperature": 27
    },
    {
      "name": "food cellar",
      "needs": {"shelf": 1},
      "forbids": ["stove", "sauna stove"],
      "max_draft": 50,
      "min_temperature": 0,
      "max_temperature": 8
    }
  ]
}
