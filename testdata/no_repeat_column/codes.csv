code,rank,review_days,declassify_days,ceiling_days
A,1,10,30,30
