code,rank,review_days,declassify_days,ceiling_days,note
LOW,1,10,100,100,ends on its ceiling
HIGH,3,20,200,300,
TIGHT,3,20,150,150,ties with HIGH but has a shorter ceiling
LONG,2,30,400,500,outlasts the ceiling of HIGH
LATE,1,90,80,100,is reviewed after it lapses
BACK,1,-1,50,100,is reviewed before the origin
BLANK,1,,50,100,has no review period
HUGE,1,10,99999999999999999999,100,lapses on a day that no Int can hold
