code,rank,review_days,declassify_days,ceiling_days
WIDE,2,10,40,60
TIGHT,2,10,20,30
BACK,1,-1,20,20
SLOW,1,50,45,40
