service,discount,minimum,divisor,bulky_over
ground,25,8.00,139,1728
express,40,15.00,139,
