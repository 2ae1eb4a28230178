{
  "incoterm": "FOB",
  "currency": "USD",
  "pieces": [
    {"count": 3, "weight_kg": 18.5, "length_cm": 60, "width_cm": 50, "height_cm": 50},
    {"weight_kg": 12, "length_cm": 80, "width_cm": 40, "height_cm": 30}
  ],
  "routings": [
    {"name": "Air via Frankfurt", "legs": [
      {"lane": {"carrier": "Jade Trucking", "mode": "road", "from": "Suzhou", "to": "Shanghai"},
       "departs": "2027-01-30", "stage": "pre_carriage"},
      {"lane": {"carrier": "Skyway", "mode": "air", "from": "Shanghai", "to": "Frankfurt"},
       "departs": "2027-02-01", "stage": "main_carriage"},
      {"lane": {"carrier": "Adler", "mode": "road", "from": "Frankfurt", "to": "Munich"},
       "departs": "2027-02-03", "stage": "on_carriage"}
    ]},
    {"name": "Sea via Hamburg", "legs": [
      {"lane": {"carrier": "Jade Trucking", "mode": "road", "from": "Suzhou", "to": "Shanghai"},
       "departs": "2027-01-12", "stage": "pre_carriage"},
      {"lane": {"carrier": "Blue Line", "mode": "sea", "from": "Shanghai", "to": "Hamburg"},
       "departs": "2027-01-15", "stage": "main_carriage"},
      {"lane": {"carrier": "Adler", "mode": "road", "from": "Hamburg", "to": "Munich"},
       "departs": "2027-02-22", "stage": "on_carriage"}
    ]},
    {"name": "Later sailing", "legs": [
      {"lane": {"carrier": "Jade Trucking", "mode": "road", "from": "Suzhou", "to": "Shanghai"},
       "departs": "2027-01-30", "stage": "pre_carriage"},
      {"lane": {"carrier": "Blue Line", "mode": "sea", "from": "Shanghai", "to": "Hamburg"},
       "departs": "2027-02-02", "stage": "main_carriage"},
      {"lane": {"carrier": "Adler", "mode": "road", "from": "Hamburg", "to": "Munich"},
       "departs": "2027-03-12", "stage": "on_carriage"}
    ]}
  ]
}
