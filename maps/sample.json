{
  "secure_areas": ["airside", "international"],
  "places": [
    {"id": "hall", "area": "public", "name": "Check-in hall"},
    {"id": "arrivals", "area": "public", "name": "Arrivals"},
    {"id": "screening", "area": "airside", "name": "After security"},
    {"id": "plaza", "area": "airside", "name": "Central plaza"},
    {"id": "balcony", "area": "airside", "name": "Plaza balcony"},
    {"id": "pier-a", "area": "airside", "name": "Pier A"},
    {"id": "end-a", "area": "airside", "name": "Gate A1"},
    {"id": "pier-b", "area": "international", "name": "Pier B"},
    {"id": "end-b", "area": "international", "name": "Gate B1"}
  ],
  "links": [
    {"id": "hall-way", "kind": "corridor", "from": "hall", "to": "arrivals", "seconds": 60},
    {"id": "security", "kind": "checkpoint", "from": "hall", "to": "screening", "seconds": 300},
    {"id": "exit", "kind": "checkpoint", "from": "plaza", "to": "arrivals", "seconds": 45},
    {"id": "plaza-way", "kind": "corridor", "from": "screening", "to": "plaza", "seconds": 40},
    {"id": "stairs", "kind": "stairs", "from": "plaza", "to": "balcony", "seconds": 25},
    {"id": "escalator", "kind": "escalator", "from": "plaza", "to": "balcony", "seconds": 20},
    {"id": "lift", "kind": "elevator", "from": "plaza", "to": "balcony", "seconds": 70},
    {"id": "a-way", "kind": "corridor", "from": "plaza", "to": "pier-a", "seconds": 120},
    {"id": "a-belt", "kind": "corridor", "from": "plaza", "to": "pier-a", "seconds": 75, "one_way": true},
    {"id": "a1-way", "kind": "corridor", "from": "pier-a", "to": "end-a", "seconds": 50},
    {"id": "passports", "kind": "checkpoint", "from": "balcony", "to": "pier-b", "seconds": 240, "also_clears": ["airside"]},
    {"id": "b-door", "kind": "corridor", "from": "pier-b", "to": "pier-a", "seconds": 30},
    {"id": "b1-way", "kind": "corridor", "from": "pier-b", "to": "end-b", "seconds": 90}
  ],
  "kiosks": [
    {"id": "k-hall", "at": "hall"},
    {"id": "k-plaza", "at": "plaza"},
    {"id": "k-pier-b", "at": "pier-b", "also_cleared": ["airside"]}
  ],
  "gates": [
    {"id": "A1", "at": "end-a"},
    {"id": "B1", "at": "end-b", "also_admits": ["airside"]}
  ],
  "shops": [
    {"id": "chemist", "category": "pharmacy", "at": "arrivals", "visit_seconds": 240, "name": "Arrivals Chemist"},
    {"id": "sky-meds", "category": "pharmacy", "at": "balcony", "visit_seconds": 240, "name": "Sky Meds"},
    {"id": "world-care", "category": "pharmacy", "at": "pier-b", "visit_seconds": 180, "name": "World Care"},
    {"id": "beans", "category": "coffee", "at": "pier-a", "visit_seconds": 300, "name": "Beans & Co"}
  ]
}
