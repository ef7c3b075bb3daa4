{
  "places": [
    {"id": "gate", "name": "Entrance gate"},
    {"id": "first", "name": "First bay"},
    {"id": "north", "name": "North bay"},
    {"id": "south", "name": "South bay"},
    {"id": "last", "name": "Last bay"},
    {"id": "out", "name": "Exit gate"}
  ],
  "lanes": [
    {"from": "gate", "to": "first", "meters": 20},
    {"from": "first", "to": "north", "meters": 30},
    {"from": "first", "to": "south", "meters": 40},
    {"from": "north", "to": "last", "meters": 30},
    {"from": "south", "to": "last", "meters": 40},
    {"from": "last", "to": "out", "meters": 10},
    {"from": "last", "to": "first", "meters": 90},
    {"from": "out", "to": "gate", "meters": 300}
  ],
  "containers": [
    {"id": "metal", "name": "Scrap metal", "place": "first", "grade": "sorted",
     "is_compactor": false, "materials": ["metal"]},
    {"id": "glass", "name": "Glass", "place": "north", "grade": "sorted",
     "is_compactor": false, "materials": ["glass"]},
    {"id": "batteries", "name": "Battery box", "place": "north", "grade": "sorted",
     "is_compactor": false, "materials": ["battery"]},
    {"id": "cable", "name": "Cables", "place": "last", "grade": "sorted",
     "is_compactor": false, "materials": ["cable"]},
    {"id": "electricals", "name": "Small electricals", "place": "south", "grade": "mixed",
     "is_compactor": false, "materials": ["metal", "glass", "plastic", "cable", "battery"],
     "fee_cents": 200},
    {"id": "hazardous", "name": "Hazardous waste", "place": "south", "grade": "waste",
     "is_compactor": false, "materials": ["metal", "paint"], "tolerates": ["oil", "paint"],
     "fee_cents": 800},
    {"id": "press", "name": "Bulky waste press", "place": "last", "grade": "waste",
     "is_compactor": true, "materials": ["plastic", "wood", "textile", "glass"],
     "tolerates": ["paint"], "fee_cents": 500}
  ]
}
