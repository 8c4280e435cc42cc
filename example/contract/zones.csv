prefix,zone,lengths
1,2,5; 10
6,5,5; 10
9,8,5; 10
149,5,5; 10
