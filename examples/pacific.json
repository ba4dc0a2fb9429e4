{
  "limits": {"speed_knots": 400, "max_distance_nm": 900, "max_minutes": 180},
  "waypoints": [
    {"time": "2027-01-06T10:00:00Z", "position": {"lat": 35.77, "lon": 140.39}},
    {"time": "2027-01-06T13:00:00Z", "position": {"lat": 33, "lon": 170}},
    {"time": "2027-01-06T16:40:00Z", "position": {"lat": 21.32, "lon": -157.92}}
  ],
  "airports": [
    {"name": "Narita", "position": {"lat": 35.77, "lon": 140.39}},
    {"name": "Wake Island", "position": {"lat": 19.28, "lon": 166.64}},
    {
      "name": "Midway",
      "position": {"lat": 28.2, "lon": -177.38},
      "closures": [{"from": "2027-01-06T15:00:00Z", "until": "2027-01-06T18:00:00Z"}]
    },
    {"name": "Honolulu", "position": {"lat": 21.32, "lon": -157.92}}
  ]
}
