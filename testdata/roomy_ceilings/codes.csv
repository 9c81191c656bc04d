code,rank,review_days,declassify_days,ceiling_days,repeat_days
ADMIN,1,1825,3650,5475,
DIPLO,2,3650,9125,10950,1825
