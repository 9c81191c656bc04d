code,rank,review_days,declassify_days,ceiling_days
A,1,10,28,60
B,2,0,30,30
