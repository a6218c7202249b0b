{
  "cable_limits_kw": { "North export": 33000, "South export": 40000 },
  "farms": [
    {
      "name": "Gannet",
      "connected": "2016-04-01",
      "fractions": { "North export": 1 },
      "turbines": [
        { "name": "G1", "available_kw": 8000, "minimum_kw": 2000 },
        { "name": "G2", "available_kw": 8000, "minimum_kw": 2000 },
        { "name": "G3", "available_kw": 1500, "minimum_kw": 2000 }
      ]
    },
    {
      "name": "Puffin",
      "connected": "2021-09-15",
      "fractions": { "North export": 1 },
      "turbines": [
        { "name": "P1", "available_kw": 12000, "minimum_kw": 3000 },
        { "name": "P2", "available_kw": 12000, "minimum_kw": 3000 }
      ]
    },
    {
      "name": "Skua",
      "connected": "2021-09-15",
      "fractions": { "North export": 0.5, "South export": 0.5 },
      "turbines": [
        { "name": "S1", "available_kw": 10000, "minimum_kw": 6000 },
        { "name": "S2", "available_kw": 10000, "minimum_kw": 6000 }
      ]
    },
    {
      "name": "Tern",
      "connected": "2025-06-30",
      "fractions": { "South export": 1 },
      "turbines": [{ "name": "T1", "available_kw": 15000, "minimum_kw": 3000 }]
    }
  ]
}
