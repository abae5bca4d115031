stratum,districts_drawn,district,sites_drawn
Arkhangai,2,Tariat,2
Arkhangai,2,Chuluut,1
Arkhangai,2,Khangai,1
Zavkhan,1,Otgon,1
Zavkhan,1,Ider,1
