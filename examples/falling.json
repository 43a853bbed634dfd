{
  "conditions": {
    "opens": "2027-01-09T05:00+08:00",
    "closes": "2027-01-09T12:00+08:00",
    "channel": {
      "clearance": 1.20,
      "gap_minutes": 30,
      "reaches": [
        {"name": "Harbour", "depth": 13.60, "minutes": 25},
        {"name": "Inner cut", "depth": 13.40, "minutes": 45},
        {"name": "Outer bar", "depth": 13.70, "minutes": 60}
      ]
    },
    "tide": [
      {"time": "2027-01-09T04:00+08:00", "height": 1.47},
      {"time": "2027-01-09T04:30+08:00", "height": 1.77},
      {"time": "2027-01-09T05:00+08:00", "height": 2.21},
      {"time": "2027-01-09T05:30+08:00", "height": 2.76},
      {"time": "2027-01-09T06:00+08:00", "height": 3.38},
      {"time": "2027-01-09T06:30+08:00", "height": 4.04},
      {"time": "2027-01-09T07:00+08:00", "height": 4.68},
      {"time": "2027-01-09T07:30+08:00", "height": 5.28},
      {"time": "2027-01-09T08:00+08:00", "height": 5.79},
      {"time": "2027-01-09T08:30+08:00", "height": 6.17},
      {"time": "2027-01-09T09:00+08:00", "height": 6.42},
      {"time": "2027-01-09T09:30+08:00", "height": 6.50},
      {"time": "2027-01-09T10:00+08:00", "height": 6.42},
      {"time": "2027-01-09T10:30+08:00", "height": 6.17},
      {"time": "2027-01-09T11:00+08:00", "height": 5.79},
      {"time": "2027-01-09T11:30+08:00", "height": 5.28},
      {"time": "2027-01-09T12:00+08:00", "height": 4.68},
      {"time": "2027-01-09T12:30+08:00", "height": 4.04},
      {"time": "2027-01-09T13:00+08:00", "height": 3.38},
      {"time": "2027-01-09T13:30+08:00", "height": 2.76},
      {"time": "2027-01-09T14:00+08:00", "height": 2.21},
      {"time": "2027-01-09T14:30+08:00", "height": 1.77},
      {"time": "2027-01-09T15:00+08:00", "height": 1.47}
    ]
  },
  "weights": {"waiting": 3000, "blocked_berth": 2000, "priority": 4000},
  "exporters": [
    {"name": "Redrock", "share": 50},
    {"name": "Spinifex", "share": 30},
    {"name": "Mulga", "share": 20, "owed": 0.4}
  ],
  "ships": [
    {
      "name": "Iron Heron", "exporter": "Redrock", "full_cargo": 178000, "minimum_cargo": 165000,
      "full_draft": 18.20, "tonnes_per_cm": 121.5, "minutes_to_leave": 60, "ships_waiting": 1,
      "loading": {"tonnes": 178000, "time": "2027-01-09T02:10+08:00", "tonnes_per_hour": 0}
    },
    {
      "name": "Cape Dunlin", "exporter": "Redrock", "full_cargo": 205000, "minimum_cargo": 190000,
      "full_draft": 18.45, "tonnes_per_cm": 138, "minutes_to_leave": 60, "ships_waiting": 2,
      "loading": {"tonnes": 168000, "time": "2027-01-09T03:00+08:00", "tonnes_per_hour": 9500}
    },
    {
      "name": "Ore Petrel", "exporter": "Redrock", "full_cargo": 176000, "minimum_cargo": 162000,
      "full_draft": 18.10, "tonnes_per_cm": 120, "minutes_to_leave": 60, "ships_waiting": 0,
      "loading": {"tonnes": 176000, "time": "2027-01-09T01:30+08:00", "tonnes_per_hour": 0}
    },
    {
      "name": "Pacific Tern", "exporter": "Spinifex", "full_cargo": 180000, "minimum_cargo": 166000,
      "full_draft": 18.15, "tonnes_per_cm": 122, "minutes_to_leave": 60, "ships_waiting": 1,
      "loading": {"tonnes": 146000, "time": "2027-01-09T03:00+08:00", "tonnes_per_hour": 9000}
    },
    {
      "name": "Golden Plover", "exporter": "Spinifex", "full_cargo": 206000, "minimum_cargo": 192000,
      "full_draft": 18.30, "tonnes_per_cm": 139, "minutes_to_leave": 60, "ships_waiting": 0,
      "loading": {"tonnes": 206000, "time": "2027-01-09T00:45+08:00", "tonnes_per_hour": 0}
    },
    {
      "name": "Sea Curlew", "exporter": "Mulga", "full_cargo": 172000, "minimum_cargo": 160000,
      "full_draft": 18.05, "tonnes_per_cm": 118, "minutes_to_leave": 60, "ships_waiting": 0,
      "loading": {"tonnes": 172000, "time": "2027-01-09T02:40+08:00", "tonnes_per_hour": 0}
    },
    {
      "name": "Bulk Osprey", "exporter": "Mulga", "full_cargo": 181000, "minimum_cargo": 168000,
      "full_draft": 18.25, "tonnes_per_cm": 123, "minutes_to_leave": 60, "ships_waiting": 0,
      "loading": {"tonnes": 60000, "time": "2027-01-09T03:00+08:00", "tonnes_per_hour": 8000}
    }
  ],
  "later_tides": [
    {
      "opens": "2027-01-09T17:25+08:00",
      "closes": "2027-01-10T00:25+08:00",
      "tide": [
        {"time": "2027-01-09T16:25+08:00", "height": 1.12},
        {"time": "2027-01-09T16:55+08:00", "height": 1.42},
        {"time": "2027-01-09T17:25+08:00", "height": 1.86},
        {"time": "2027-01-09T17:55+08:00", "height": 2.41},
        {"time": "2027-01-09T18:25+08:00", "height": 3.03},
        {"time": "2027-01-09T18:55+08:00", "height": 3.69},
        {"time": "2027-01-09T19:25+08:00", "height": 4.33},
        {"time": "2027-01-09T19:55+08:00", "height": 4.93},
        {"time": "2027-01-09T20:25+08:00", "height": 5.44},
        {"time": "2027-01-09T20:55+08:00", "height": 5.82},
        {"time": "2027-01-09T21:25+08:00", "height": 6.07},
        {"time": "2027-01-09T21:55+08:00", "height": 6.15},
        {"time": "2027-01-09T22:25+08:00", "height": 6.07},
        {"time": "2027-01-09T22:55+08:00", "height": 5.82},
        {"time": "2027-01-09T23:25+08:00", "height": 5.44},
        {"time": "2027-01-09T23:55+08:00", "height": 4.93},
        {"time": "2027-01-10T00:25+08:00", "height": 4.33},
        {"time": "2027-01-10T00:55+08:00", "height": 3.69},
        {"time": "2027-01-10T01:25+08:00", "height": 3.03},
        {"time": "2027-01-10T01:55+08:00", "height": 2.41},
        {"time": "2027-01-10T02:25+08:00", "height": 1.86},
        {"time": "2027-01-10T02:55+08:00", "height": 1.42},
        {"time": "2027-01-10T03:25+08:00", "height": 1.12}
      ]
    },
    {
      "opens": "2027-01-10T05:50+08:00",
      "closes": "2027-01-10T12:50+08:00",
      "tide": [
        {"time": "2027-01-10T04:50+08:00", "height": 0.77},
        {"time": "2027-01-10T05:20+08:00", "height": 1.07},
        {"time": "2027-01-10T05:50+08:00", "height": 1.51},
        {"time": "2027-01-10T06:20+08:00", "height": 2.06},
        {"time": "2027-01-10T06:50+08:00", "height": 2.68},
        {"time": "2027-01-10T07:20+08:00", "height": 3.34},
        {"time": "2027-01-10T07:50+08:00", "height": 3.98},
        {"time": "2027-01-10T08:20+08:00", "height": 4.58},
        {"time": "2027-01-10T08:50+08:00", "height": 5.09},
        {"time": "2027-01-10T09:20+08:00", "height": 5.47},
        {"time": "2027-01-10T09:50+08:00", "height": 5.72},
        {"time": "2027-01-10T10:20+08:00", "height": 5.80},
        {"time": "2027-01-10T10:50+08:00", "height": 5.72},
        {"time": "2027-01-10T11:20+08:00", "height": 5.47},
        {"time": "2027-01-10T11:50+08:00", "height": 5.09},
        {"time": "2027-01-10T12:20+08:00", "height": 4.58},
        {"time": "2027-01-10T12:50+08:00", "height": 3.98},
        {"time": "2027-01-10T13:20+08:00", "height": 3.34},
        {"time": "2027-01-10T13:50+08:00", "height": 2.68},
        {"time": "2027-01-10T14:20+08:00", "height": 2.06},
        {"time": "2027-01-10T14:50+08:00", "height": 1.51},
        {"time": "2027-01-10T15:20+08:00", "height": 1.07},
        {"time": "2027-01-10T15:50+08:00", "height": 0.77}
      ]
    }
  ]
}
