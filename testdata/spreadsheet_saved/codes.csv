ceiling_days,note,code,declassify_days,review_days,rank,
,,,,,,
60.0,"two
lines",A, 28 ,+10,1,
,,,,,,
30,,B,30,0,2,
