role,employer,location,salary
Data analyst,Alder,Denver,"$80,000 - $100,000 a year"
Data analyst,Birch,Remote,$70-90k + bonus
Data analyst,Alder,Denver,$80K/yr – $100K/yr
Data analyst,Cobalt,Austin,"Between USD 5,500 and USD 7,000 monthly"
Line cook,Dunmore,Austin,From $18 to $22.50 an hour
Line cook,Eastgate,Denver,$19/hr plus tips
Line cook,Fennel,Chicago,Up to $25/hr
Line cook,Granite,Chicago,$20 - $24
Sales executive,Harbor,Austin,$60k - $90k+ DOE
Sales executive,Ironwood,Remote,"Starting at $75,000"
Sales executive,Juniper,Denver,$150k OTE
Sales executive,Kestrel,Remote,Competitive
