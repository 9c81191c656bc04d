code,rank,review_days,declassify_days,ceiling_days,repeat_days
A,1,10,28,60,5
B,1,0,1,60,
ZERO,1,10,28,60,0
LATE,1,15,14,60,
