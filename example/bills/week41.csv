invoice,date,kind,tracking,shipped,weight,zone,freight,discount,surcharges,fuel,credit
W41,2026-10-09,charge,1Z001,2026-10-05,4,5,16.00,-4.00,,1.20,
W41,2026-10-09,charge,1Z002,2026-10-05,17,5,32.00,-8.00,residential=4.00,2.80,
W41,2026-10-09,charge,1Z003,2026-10-06,8,5,20.00,-5.00,residential=4.00,1.90,
W41,2026-10-09,charge,1Z004,2026-10-06,8,5,20.00,-5.00,,1.50,
W41,2026-10-09,charge,1Z005,2026-10-07,4,5,16.00,-4.00,signature=6.00,1.20,
