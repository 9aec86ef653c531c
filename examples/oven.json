{
  "name": "Line 2",
  "belt_cm_per_min": 70,
  "zones": [
    { "name": "Preheat 1", "length_cm": 40, "set_c": 110 },
    { "name": "Preheat 2", "length_cm": 40, "set_c": 160 },
    { "name": "Soak 1", "length_cm": 40, "set_c": 175 },
    { "name": "Soak 2", "length_cm": 40, "set_c": 185 },
    { "name": "Soak 3", "length_cm": 40, "set_c": 205 },
    { "name": "Reflow 1", "length_cm": 40, "set_c": 250 },
    { "name": "Reflow 2", "length_cm": 40, "set_c": 250 },
    { "name": "Cool 1", "length_cm": 45, "set_c": 140 },
    { "name": "Cool 2", "length_cm": 45, "set_c": 60 }
  ]
}
