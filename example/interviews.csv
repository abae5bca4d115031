household,site,sheep,goats,horses
Bat,T1,210,90,12
Bat,T2,210,90,12
Dorj,T2,80,45,5
Tuya,C1,150,120,20
Saran,O1,300,60,8
Bold,X9,95,30,4
