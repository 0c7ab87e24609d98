{
  "year_end": { "rule": "last", "weekday": "sunday", "month": 9 },
  "named_for": "end",
  "pattern": [4],
  "extra_week_period": 1,
  "holidays": [
    { "name": "Pascha", "on": { "rule": "orthodox_easter" } },
    { "name": "Leap Day", "on": { "rule": "fixed", "month": 2, "day": 29 } },
    {
      "name": "Centenary",
      "on": { "rule": "listed", "dates": ["2023-06-10"], "through": "9999-12-31" }
    }
  ],
  "closed_weekdays": ["monday", "tuesday"],
  "closures": [{ "first": "2023-01-11", "last": "2023-01-11" }]
}
