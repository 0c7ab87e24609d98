{
  "year_end": { "rule": "nearest", "weekday": "saturday", "month": 1 },
  "named_for": "start",
  "pattern": [4, 5, 4],
  "holidays": [
    { "name": "Easter", "on": { "rule": "easter" }, "closed": true },
    { "name": "Good Friday", "on": { "rule": "easter" }, "offset": -2 },
    { "name": "Independence Day", "on": { "rule": "fixed", "month": 7, "day": 4 } },
    {
      "name": "Thanksgiving",
      "on": { "rule": "weekday", "nth": "fourth", "weekday": "thursday", "month": 11 },
      "closed": true
    },
    {
      "name": "Black Friday",
      "on": { "rule": "weekday", "nth": "fourth", "weekday": "thursday", "month": 11 },
      "offset": 1
    },
    { "name": "Christmas Eve", "on": { "rule": "fixed", "month": 12, "day": 24 } },
    { "name": "Christmas", "on": { "rule": "fixed", "month": 12, "day": 25 }, "closed": true },
    {
      "name": "Diwali",
      "on": { "rule": "listed", "dates": ["2023-11-12", "2024-10-31", "2025-10-20", "2026-11-08"] }
    }
  ],
  "closed_weekdays": [],
  "closures": [{ "first": "2024-08-01", "last": "2024-08-07" }],
  "settling_days": 28,
  "stores": [
    { "name": "North" },
    {
      "name": "South",
      "closed_weekdays": ["sunday"],
      "closures": [{ "first": "2024-02-06", "last": "2024-02-06" }]
    },
    { "name": "West", "opened": "2024-03-04" }
  ]
}
