code,rank,review_days,declassify_days,ceiling_days
A,1,10,28,60
OVER,1,10,61,60
