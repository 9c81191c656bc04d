code,rank,review_days,declassify_days,ceiling_days, 
A,1,5,9,125,10950
