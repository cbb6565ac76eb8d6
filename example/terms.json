{
  "start": "2025-04-01",
  "minimums": [365000, 365000, 365000],
  "daily_maximum": 1700,
  "prepaid_years": 1,
  "surplus_years": 2,
  "surplus_cap": 50000
}
