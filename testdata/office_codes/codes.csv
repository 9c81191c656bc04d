code,rank,review_days,declassify_days,ceiling_days,repeat_days
ADMIN,1,1825,3650,3650,
DIPLO,2,3650,9125,10950,1825
CRYPTO,3,3650,10950,10950,1095
SOURCE,2,7300,18250,27375,1825
