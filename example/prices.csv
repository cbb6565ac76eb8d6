first_day,price
2025-04-01,31.25
2025-10-01,38.4
2026-04-01,33.1
2026-10-01,41.75
