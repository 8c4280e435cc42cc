service,zone,up_to,price,first_day,last_day
ground,2,1,9.00,,2027-01-03
ground,2,5,12.00,,2027-01-03
ground,2,10,16.00,,2027-01-03
ground,2,20,24.00,,2027-01-03
ground,2,70,60.00,,2027-01-03
ground,5,1,11.00,,2027-01-03
ground,5,5,16.00,,2027-01-03
ground,5,10,20.00,,2027-01-03
ground,5,20,32.00,,2027-01-03
ground,5,70,84.00,,2027-01-03
ground,8,1,13.00,,2027-01-03
ground,8,5,20.00,,2027-01-03
ground,8,10,28.00,,2027-01-03
ground,8,20,44.00,,2027-01-03
ground,8,70,120.00,,2027-01-03
ground,2,1,9.45,2027-01-04,
ground,2,5,12.60,2027-01-04,
ground,2,10,16.80,2027-01-04,
ground,2,20,25.20,2027-01-04,
ground,2,70,63.00,2027-01-04,
ground,5,1,11.55,2027-01-04,
ground,5,5,16.80,2027-01-04,
ground,5,10,21.00,2027-01-04,
ground,5,20,33.60,2027-01-04,
ground,5,70,88.20,2027-01-04,
ground,8,1,13.65,2027-01-04,
ground,8,5,21.00,2027-01-04,
ground,8,10,29.40,2027-01-04,
ground,8,20,46.20,2027-01-04,
ground,8,70,126.00,2027-01-04,
express,2,5,35.00,,
express,2,20,70.00,,
express,5,5,55.00,,
express,5,20,110.00,,
