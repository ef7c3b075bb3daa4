{
  "places": [
    {"id": "gate", "name": "Entrance gate"},
    {"id": "first", "name": "First bay"},
    {"id": "north", "name": "North bay"},
    {"id": "south", "name": "South bay"},
    {"id": "last", "name": "Last bay"},
    {"id": "out", "name": "Exit gate"}
  ],
  "lanes": [
    {"from": "gate", "to": "first", "meters": 20},
    {"from": "first", "to": "north", "meters": 30},
    {"from": "first", "to": "south", "meters": 40},
    {"from": "north", "to": "last", "meters": 30},
    {"from": "south", "to": "last", "meters": 40},
    {"from": "last", "to": "out", "meters": 10},
    {"from": "last", "to": "first", "meters": 90},
    {"from": "out", "to": "gate", "meters": 300}
  ]
}
