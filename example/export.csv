file,origin,codes
FO-101,2002-02-11,DIPLO
AD-207,2022-01-20,ADMIN
CY-033,1997-03-30,CRYPTO;DIPLO
CY-054,1999-06-01,CRYPTO;SOURCE
FO-318,2017-02-01,DIPLO;DIPL0
AD-290,2024-09-09,ADMIN
