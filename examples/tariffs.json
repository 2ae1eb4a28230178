[
  {
    "lane": {"carrier": "Jade Trucking", "mode": "road", "from": "Suzhou", "to": "Shanghai"},
    "valid": {"from": "2027-01-01", "to": "2027-12-31"},
    "currency": "CNY",
    "volumetric": {"kg_per_m3": 300},
    "round_up_to_kg": 1,
    "freight": {
      "minimum": 350, "allow_heavier_break": false,
      "breaks": [{"from_kg": 0, "rate": 1.8}, {"from_kg": 500, "rate": 1.2}]
    },
    "surcharges": [
      {"name": "Export customs", "basis": "per_shipment", "covers": "export_clearance",
       "rates": [{"rate": 200}]}
    ]
  },
  {
    "lane": {"carrier": "Skyway", "mode": "air", "from": "Shanghai", "to": "Frankfurt"},
    "valid": {"from": "2027-01-01", "to": "2027-03-31"},
    "currency": "USD",
    "volumetric": {"cm3_per_kg": 6000},
    "round_up_to_kg": 0.5,
    "freight": {
      "minimum": 75, "allow_heavier_break": true,
      "breaks": [
        {"from_kg": 0, "rate": 6.5}, {"from_kg": 45, "rate": 5.2}, {"from_kg": 100, "rate": 4.4}
      ]
    },
    "surcharges": [
      {"name": "Fuel", "basis": "per_chargeable_kg", "rates": [
        {"rate": 0.85, "valid": {"from": "2027-01-01", "to": "2027-01-31"}},
        {"rate": 0.92, "valid": {"from": "2027-02-01", "to": "2027-02-28"}}
      ]},
      {"name": "Peak season", "basis": "per_chargeable_kg", "required": false, "rates": [
        {"rate": 0.5, "valid": {"from": "2027-01-15", "to": "2027-01-31"}}
      ]},
      {"name": "Screening", "basis": "per_actual_kg", "covers": "origin_terminal",
       "minimum": 15, "rates": [{"rate": 0.12}]}
    ]
  },
  {
    "lane": {"carrier": "Blue Line", "mode": "sea", "from": "Shanghai", "to": "Hamburg"},
    "valid": {"from": "2027-01-01", "to": "2027-01-31"},
    "currency": "USD",
    "volumetric": {"kg_per_m3": 1000},
    "freight": {
      "per": "tonne", "minimum": 45, "allow_heavier_break": false,
      "breaks": [{"from_kg": 0, "rate": 95}]
    },
    "surcharges": [
      {"name": "Bunker", "basis": "percent_of_freight", "rates": [
        {"rate": 12.5, "valid": {"from": "2027-01-01", "to": "2027-01-31"}}
      ]},
      {"name": "Stuffing", "basis": "per_chargeable_tonne", "covers": "origin_terminal",
       "rates": [{"rate": 30}]},
      {"name": "Unstuffing", "basis": "per_shipment", "covers": "destination_terminal",
       "dutiable": false, "rates": [{"rate": 85}]}
    ]
  },
  {
    "lane": {"carrier": "Adler", "mode": "road", "from": "Frankfurt", "to": "Munich"},
    "valid": {"from": "2027-01-01", "to": "2027-06-30"},
    "currency": "EUR",
    "volumetric": {"kg_per_m3": 333},
    "round_up_to_kg": 10,
    "freight": {
      "per": "100kg", "minimum": 60, "allow_heavier_break": true,
      "breaks": [{"from_kg": 0, "rate": 48}, {"from_kg": 300, "rate": 39}]
    },
    "surcharges": [
      {"name": "Import customs", "basis": "per_shipment", "covers": "import_clearance",
       "rates": [{"rate": 55}]}
    ]
  },
  {
    "lane": {"carrier": "Adler", "mode": "road", "from": "Hamburg", "to": "Munich"},
    "valid": {"from": "2027-01-01", "to": "2027-06-30"},
    "currency": "EUR",
    "volumetric": {"kg_per_m3": 333},
    "round_up_to_kg": 10,
    "freight": {
      "per": "100kg", "minimum": 80, "allow_heavier_break": true,
      "breaks": [{"from_kg": 0, "rate": 71}, {"from_kg": 300, "rate": 58}]
    },
    "surcharges": [
      {"name": "Import customs", "basis": "per_shipment", "covers": "import_clearance",
       "rates": [{"rate": 55}]}
    ]
  }
]
