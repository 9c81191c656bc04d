code,rank,review_days,declassify_days,ceiling_days
B,2,0,30,30
C,2,0,30,32
