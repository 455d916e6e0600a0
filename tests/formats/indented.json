{
  "options": {
    "shape": {"hopping": [10, 5]},
    "allowed_lateness": 60,
    "origin": "1970-01-01T00:00:00.000Z",
    "trigger": {"on_watermark": true, "every_period": 1.5}
  },
  "watermark": {"at": "1970-01-01T00:00:05.000Z"},
  "period": 2,
  "keys": [{
    "key": "a",
    "slices": [
      {"span": {"start": "1970-01-01T00:00:00.000Z", "end": "1970-01-01T00:00:05.000Z"}, "count": 1, "value": 1},
      {"span": {"start": "1970-01-01T00:00:05.000Z", "end": "1970-01-01T00:00:10.000Z"}, "count": 1, "value": 2}
    ],
    "standing": [
      {"key": "a", "window": {"start": "1969-12-31T23:59:55.000Z", "end": "1970-01-01T00:00:05.000Z"}, "value": 1, "count": 1, "timing": "on_time"}
    ],
    "unreported": [
      {"start": "1970-01-01T00:00:00.000Z", "count": 2},
      {"start": "1970-01-01T00:00:05.000Z", "count": 1}
    ]
  }],
  "outputs": [
    {"result": {"key": "a", "window": {"start": "1969-12-31T23:59:55.000Z", "end": "1970-01-01T00:00:05.000Z"}, "value": 1, "count": 1, "timing": "on_time"}}
  ]
}
