{
  "name": "Saturn",
  "tilt": 26.73,
  "year": 10759,
  "flattening": 0.098,
  "color": "#e6cf9e",
  "bands": [
    {"from": 74, "to": 90, "color": "#8f9c94"},
    {"from": 54, "to": 64, "color": "#c9b483"},
    {"from": 38, "to": 45, "color": "#d2ac78"},
    {"from": 17, "to": 29, "color": "#cfa46c"},
    {"from": -10, "to": 10, "color": "#f7e8c2"},
    {"from": -30, "to": -18, "color": "#d0a771"},
    {"from": -50, "to": -42, "color": "#cbb184"},
    {"from": -90, "to": -68, "color": "#a0977c"}
  ],
  "rings": [
    {"inner": 1.239, "outer": 1.527, "opacity": 0.1, "color": "#c4b8a8"},
    {"inner": 1.527, "outer": 1.65, "opacity": 0.65, "color": "#ead3ae"},
    {"inner": 1.65, "outer": 1.951, "opacity": 0.92, "color": "#f6e2bd"},
    {"inner": 1.951, "outer": 2.027, "opacity": 0.08, "color": "#b8b0a6"},
    {"inner": 2.027, "outer": 2.214, "opacity": 0.45, "color": "#e2d0b4"},
    {"inner": 2.219, "outer": 2.269, "opacity": 0.4, "color": "#e2d0b4"},
    {"inner": 2.324, "outer": 2.329, "opacity": 0.15}
  ],
  "moons": [
    {"name": "Titan", "radius": 0.0427, "orbit": 20.27, "period": 15.945, "phase": 1, "color": "#e0a858"},
    {"name": "Rhea", "radius": 0.0127, "orbit": 8.75, "period": 4.518, "phase": 2}
  ]
}
