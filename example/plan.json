{
  "stages": ["pilot", "wide", "final"],
  "trials": [
    {"name": "dark-mode", "old_percent": 20, "percents": [20, 50, 100]},
    {"name": "tabs", "old_percent": 10, "percents": [10, 40, 100]},
    {"name": "sidebar", "old_percent": 10, "percents": [10, 30, 0]}
  ],
  "exclusive": [
    {"name": "layout", "trials": [{"name": "tabs", "weight": 60}, {"name": "sidebar", "weight": 40}]}
  ]
}
