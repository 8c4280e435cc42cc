name,amount,fuel,over_weight,over_length
residential,4.00,yes,,
signature,6.00,no,,
handling,20.00,yes,50,48
