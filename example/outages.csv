first_day,last_day,party,capacity
2025-08-11,2025-08-20,seller,0
2026-07-06,2026-07-12,buyer,200
2027-02-15,2027-02-18,seller,400
