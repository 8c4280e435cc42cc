name,amount,fuel,over_weight,over_length,first_day,last_day,due_with
residential,4.00,yes,,,,,
signature,6.00,no,,,,,
handling,20.00,yes,50,48,,,
peak,2.00,yes,,,2026-12-07,2026-12-27,all
peak handling,5.00,no,,,2026-12-07,2026-12-27,handling
