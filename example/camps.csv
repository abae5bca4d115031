household,site
Bat,T1
Bat,T2
Dorj,T2
Tuya,C1
Tuya,T3
Saran,O1
Saran,K2
Bold,X9
