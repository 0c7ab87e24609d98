{
  "year_end": { "rule": "nearest", "weekday": "saturday", "month": 1 },
  "named_for": "start",
  "pattern": [4, 5, 4]
}
