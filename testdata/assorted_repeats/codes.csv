code,rank,review_days,declassify_days,ceiling_days,repeat_days
A,1,10,30,30,5
B,1,20,25,40,5
ONCE,1,10,30,30,
ZERO,1,10,30,30,0
BAD,1,10,30,30,9.000
LONG,0,10,50,50,5
