{
  "area": { "south": -4.9, "north": 5.1, "west": 33.9, "east": 42.0 },
  "planting": { "first": "2026-10-01", "last": "2026-11-30" },
  "wet_day_mm": 1,
  "rains": {
    "start_between": { "first": "2026-10-01", "last": "2026-11-20" },
    "total_mm": 20,
    "over_days": 3,
    "watch_days": 21,
    "false_start_dry_days": 10
  },
  "crops": {
    "beans": {
      "counted_from": "planting",
      "stages": [
        { "name": "flowering", "first_day": 30, "last_day": 50, "dry_spell_days": 7 }
      ]
    },
    "maize": {
      "counted_from": "rains",
      "stages": [
        { "name": "emergence", "first_day": 1, "last_day": 20, "dry_spell_days": 10 },
        { "name": "flowering", "first_day": 45, "last_day": 70, "dry_spell_days": 8 }
      ]
    }
  },
  "gauges": {
    "max_km": 10,
    "permitted": {
      "katumani": { "latitude": -1.583, "longitude": 37.233 },
      "kitui": { "latitude": -1.367, "longitude": 38.011 }
    }
  }
}
