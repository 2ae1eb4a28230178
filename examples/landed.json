{
  "goods": {
    "currency": "CNY",
    "items": [
      {"name": "Lamps", "value": 30100, "duty_rates": [{"rate": 4.7}]},
      {"name": "Shades", "value": 10100, "duty_rates": [
        {"rate": 6.5, "valid": {"from": "2027-01-01", "to": "2027-02-28"}}
      ]}
    ]
  },
  "insurance": {"minimum": 25, "rates": [{"rate": 0.35}]},
  "tax_rates": [{"rate": 19}],
  "fees": [
    {"name": "Brokerage", "currency": "EUR", "covers": "import_clearance", "rates": [{"rate": 65}]}
  ],
  "valuation": "cif"
}
