service,first_day,last_day,percent
ground,2026-09-01,2026-11-30,10
ground,2026-12-01,2027-01-31,12.5
express,2026-09-01,2027-01-31,15.25
