invoice,date,kind,tracking,shipped,weight,zone,freight,discount,surcharges,fuel,credit
W47,2026-11-20,charge,1Z001,2026-11-16,4,8,20.00,-5.00,,1.50,
W47,2026-11-20,charge,1Z005,2026-11-16,4,5,16.00,-4.00,,1.20,
W47,2026-11-20,charge,1Z006,2026-11-17,2,4,14.00,-3.50,,1.05,
W47,2026-11-20,adjustment,1Z001,2026-10-05,15,,16.00,-4.00,,1.20,
W47,2026-11-20,adjustment,1Z003,,,,,,,,-4.40
W47,2026-11-20,adjustment,1Z004,,4,,-4.00,1.00,,-0.30,
W47,2026-11-20,adjustment,1Z005,,,,,,,,-6.00
W47,2026-11-20,charge,,,,,,,pickup=12.00,,
