prefix,zone
1,2
6,5
9,8
149,5
