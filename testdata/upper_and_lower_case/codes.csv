code,rank,review_days,declassify_days,ceiling_days,repeat
A,1,10,28,60,5
a,1,11,27,60,5
B,2,0,30,30,
