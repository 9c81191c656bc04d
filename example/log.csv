file,date,action
FO-101,2012-02-01,reviewed
AD-207,2027-01-05,reviewed
AD-207,2027-01-06,released
CY-033,2024-01-15,reviewed
AD-209,2026-11-30,reviewed
