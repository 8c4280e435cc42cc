invoice,date,kind,tracking,shipped,weight,zone,freight,discount,surcharges,fuel,credit
W01,2027-01-08,charge,1Z008,2026-12-22,4,5,16.00,-4.00,peak=2.00,1.75,
W01,2027-01-08,charge,1Z009,2026-12-28,4,5,16.00,-4.00,peak=2.00,1.75,
W01,2027-01-08,charge,1Z010,2027-01-04,4,5,16.80,-4.20,,1.58,
W01,2027-01-08,charge,1Z011,2027-01-04,4,5,16.80,-4.20,,1.58,
