code,rank,review_days,declassify_days,ceiling_days,repeat_days,note
LOW,1,10,100,100,7,ends on its ceiling
HIGH,3,20,200,300,30,
TIGHT,3,20,150,150,30,ties with HIGH but has a shorter ceiling
LONG,2,30,400,500,,outlasts the ceiling of HIGH
LATE,1,90,80,100,7,is reviewed after it lapses
BACK,1,-1,50,100,7,is reviewed before the origin
BLANK,1,,50,100,7,has no review period
HUGE,1,10,99999999999999999999,100,7,lapses on a day that no Int can hold
ONCE,1,10,100,100,,calls for no repeat
STUCK,1,10,100,100,0,repeats on the day of the last review
VAGUE,1,10,100,100,often,has a repeat that isn't a number
RARE,1,10,100,100,99999999999999999999,repeats on a day that no Int can hold
