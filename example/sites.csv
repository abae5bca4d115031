site,district
T1,Tariat
T2,Tariat
T3,Tariat
T4,Tariat
C1,Chuluut
C2,Chuluut
C3,Chuluut
K1,Khangai
K2,Khangai
O1,Otgon
O2,Otgon
O3,Otgon
I1,Ider
I2,Ider
