{
  "conditions": {
    "opens": "2027-01-09T05:00+08:00",
    "closes": "2027-01-09T12:00+08:00",
    "channel": {
      "clearance": 1.20,
      "gap_minutes": 30,
      "reaches": [
        {"name": "Harbour", "depth": 13.60, "minutes": 25},
        {"name": "Inner cut", "depth": 13.40, "minutes": 45},
        {"name": "Outer bar", "depth": 13.70, "minutes": 60}
      ]
    },
    "tide": [
      {"time": "2027-01-09T04:00+08:00", "height": 1.47},
      {"time": "2027-01-09T04:30+08:00", "height": 1.77},
      {"time": "2027-01-09T05:00+08:00", "height": 2.21},
      {"time": "2027-01-09T05:30+08:00", "height": 2.76},
      {"time": "2027-01-09T06:00+08:00", "height": 3.38},
      {"time": "2027-01-09T06:30+08:00", "height": 4.04},
      {"time": "2027-01-09T07:00+08:00", "height": 4.68},
      {"time": "2027-01-09T07:30+08:00", "height": 5.28},
      {"time": "2027-01-09T08:00+08:00", "height": 5.79},
      {"time": "2027-01-09T08:30+08:00", "height": 6.17},
      {"time": "2027-01-09T09:00+08:00", "height": 6.42},
      {"time": "2027-01-09T09:30+08:00", "height": 6.50},
      {"time": "2027-01-09T10:00+08:00", "height": 6.42},
      {"time": "2027-01-09T10:30+08:00", "height": 6.17},
      {"time": "2027-01-09T11:00+08:00", "height": 5.79},
      {"time": "2027-01-09T11:30+08:00", "height": 5.28},
      {"time": "2027-01-09T12:00+08:00", "height": 4.68},
      {"time": "2027-01-09T12:30+08:00", "height": 4.04},
      {"time": "2027-01-09T13:00+08:00", "height": 3.38},
      {"time": "2027-01-09T13:30+08:00", "height": 2.76},
      {"time": "2027-01-09T14:00+08:00", "height": 2.21},
      {"time": "2027-01-09T14:30+08:00", "height": 1.77},
      {"time": "2027-01-09T15:00+08:00", "height": 1.47}
    ]
  },
  "weights": {"waiting": 3000, "blocked_berth": 2000, "priority": 4000},
  "exporters": [
    {"name": "Redrock", "share": 50},
    {"name": "Spinifex", "share": 30},
    {"name": "Mulga", "share": 20, "owed": 0.4}
  ],
  "ships": [
    {
      "name": "Iron Heron", "exporter": "Redrock", "full_cargo": 178000, "minimum_cargo": 165000,
      "full_draft": 18.20, "tonnes_per_cm": 121.5, "minutes_to_leave": 60, "ships_waiting": 1,
      "loading": {"tonnes": 178000, "time": "2027-01-09T02:10+08:00", "tonnes_per_hour": 0}
    },
    {
      "name": "Cape Dunlin", "exporter": "Redrock", "full_cargo": 205000, "minimum_cargo": 190000,
      "full_draft": 18.45, "tonnes_per_cm": 138, "minutes_to_leave": 60, "ships_waiting": 2,
      "loading": {"tonnes": 168000, "time": "2027-01-09T03:00+08:00", "tonnes_per_hour": 9500}
    },
    {
      "name": "Ore Petrel", "exporter": "Redrock", "full_cargo": 176000, "minimum_cargo": 162000,
      "full_draft": 18.10, "tonnes_per_cm": 120, "minutes_to_leave": 60, "ships_waiting": 0,
      "loading": {"tonnes": 176000, "time": "2027-01-09T01:30+08:00", "tonnes_per_hour": 0}
    },
    {
      "name": "Pacific Tern", "exporter": "Spinifex", "full_cargo": 180000, "minimum_cargo": 166000,
      "full_draft": 18.15, "tonnes_per_cm": 122, "minutes_to_leave": 60, "ships_waiting": 1,
      "loading": {"tonnes": 146000, "time": "2027-01-09T03:00+08:00", "tonnes_per_hour": 9000}
    },
    {
      "name": "Golden Plover", "exporter": "Spinifex", "full_cargo": 206000, "minimum_cargo": 192000,
      "full_draft": 18.30, "tonnes_per_cm": 139, "minutes_to_leave": 60, "ships_waiting": 0,
      "loading": {"tonnes": 206000, "time": "2027-01-09T00:45+08:00", "tonnes_per_hour": 0}
    },
    {
      "name": "Sea Curlew", "exporter": "Mulga", "full_cargo": 172000, "minimum_cargo": 160000,
      "full_draft": 18.05, "tonnes_per_cm": 118, "minutes_to_leave": 60, "ships_waiting": 0,
      "loading": {"tonnes": 172000, "time": "2027-01-09T02:40+08:00", "tonnes_per_hour": 0}
    },
    {
      "name": "Bulk Osprey", "exporter": "Mulga", "full_cargo": 181000, "minimum_cargo": 168000,
      "full_draft": 18.25, "tonnes_per_cm": 123, "minutes_to_leave": 60, "ships_waiting": 0,
      "loading": {"tonnes": 60000, "time": "2027-01-09T03:00+08:00", "tonnes_per_hour": 8000}
    }
  ]
}
