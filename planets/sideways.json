{
  "name": "Thalia",
  "tilt": 98,
  "year": 3600,
  "flattening": 0.07,
  "color": "#a9dbe3",
  "bands": [
    {"from": 66, "to": 90, "color": "#f2f6e8"},
    {"from": 48, "to": 57, "color": "#d6efe9"},
    {"from": 26, "to": 38, "color": "#6fb3d2"},
    {"from": 8, "to": 15, "color": "#86c5d8"},
    {"from": -5, "to": 5, "color": "#e3f2ea"},
    {"from": -24, "to": -12, "color": "#62a6cf"},
    {"from": -46, "to": -36, "color": "#d2ece8"},
    {"from": -64, "to": -54, "color": "#79b8d8"},
    {"from": -90, "to": -74, "color": "#5a8fc4"}
  ],
  "rings": [
    {"inner": 1.28, "outer": 1.5, "opacity": 0.12, "color": "#cdbfb0"},
    {"inner": 1.5, "outer": 1.62, "opacity": 0.55, "color": "#ecd3ac"},
    {"inner": 1.62, "outer": 1.86, "opacity": 0.92, "color": "#f8e4c0"},
    {"inner": 1.86, "outer": 1.94, "opacity": 0.06},
    {"inner": 1.94, "outer": 2.14, "opacity": 0.42, "color": "#e6d2b8"},
    {"inner": 2.2, "outer": 2.23, "opacity": 0.6, "color": "#f4eee4"}
  ],
  "moons": [
    {"name": "Iris", "radius": 0.09, "orbit": 2.45, "period": 1.4, "phase": 3, "color": "#e8e2d8"},
    {"name": "Ember", "radius": 0.13, "orbit": 2.7, "period": 2.3, "phase": 315, "inclination": 40, "node": 240, "color": "#e9a877"}
  ]
}
