{
  "scenario": {
    "cable_limits_kw": { "North": 9000, "South": 900 },
    "farms": [
      {
        "name": "Skua",
        "connected": "2021-09-15",
        "fractions": { "North": 1 },
        "turbines": [
          { "name": "S1", "available_kw": 2000, "minimum_kw": 800 },
          { "name": "S2", "available_kw": 2000, "minimum_kw": 800 }
        ]
      },
      {
        "name": "Gannet",
        "connected": "2016-04-01",
        "fractions": { "North": 1 },
        "turbines": [{ "name": "G1", "available_kw": 3000, "minimum_kw": 500 }]
      }
    ]
  },
  "start": "2027-03-01T06:00:00Z",
  "periods": [
    { "minutes": 90, "cable_limits_kw": { "North": 4000 } },
    { "minutes": 30, "available_kw": { "Gannet": { "G1": 2100 } } },
    { "minutes": 60, "cable_limits_kw": { "North": 9000 }, "fractions": { "Skua": { "South": 0.3 } } }
  ]
}
