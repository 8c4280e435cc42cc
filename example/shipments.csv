tracking,sent,reference,service,postal_code,weight,length,width,height,surcharges
1Z001,2026-10-05,order 501,ground,60601,4,,,,
1Z002,2026-10-05,order 502,ground,60601,4,14,14,12,residential
1Z003,2026-10-06,order 503,ground,10001,8,,,,
1Z004,2026-10-06,order 504,ground,60601,4,,,,
1Z005,2026-10-07,order 505,ground,60601,4,,,,
1Z001,2026-11-16,order 640,ground,94105,4,,,,
1Z005,2026-11-16,order 641,ground,60601,4,,,,
1Z006,2026-11-17,order 642,ground,30301,2,,,,
1Z007,2026-11-19,order 643,express,10001,3,,,,signature
1Z008,2026-12-22,order 790,ground,60601,4,,,,
1Z009,2026-12-28,order 791,ground,60601,4,,,,
1Z010,2027-01-02,order 792,ground,60601,4,,,,
1Z011,2027-01-04,order 793,ground,60601,4,,,,
