role,employer,location,min,max,per,currency
Teacher,Cobalt,Chicago,60k,75k,year,USD
Teacher,Quarry,Remote,3300,4300,month,USD
Data analyst,Northwind,Denver,60k,80k,year,USD
Sales executive,Harbor,Austin,105k,,year,USD
Product manager,Oakum,Denver,135k,160k,year,USD
Electrician,Quarry,Chicago,31,37.5,hour,USD
UX designer,Juniper,Remote,430,570,day,USD
Data analyst,Fennel,Chicago,70k,100k,year,USD
Electrician,Eastgate,Remote,38,51,hour,USD
Data analyst,Quarry,Portland,85k,100k,year,USD
Electrician,Harbor,Chicago,50k,65k,year,USD
Electrician,Pinnacle,Chicago,32,42.5,hour,USD
Registered nurse,Birchwood,Remote,26.5,36,hour,USD
Teacher,Larkspur,Portland,4800,5800,month,USD
UX designer,Oakum,Denver,490,640,day,USD
Registered nurse,Ironwood,Denver,30.5,40.5,hour,USD
UX designer,Oakum,Denver,380,510,day,USD
UX designer,Larkspur,Portland,430,500,day,USD
Registered nurse,Quarry,Chicago,26.5,36,hour,USD
UX designer,Harbor,Chicago,290,390,day,USD
Data analyst,Juniper,Denver,50k,75k,year,USD
Delivery driver,Granite,Denver,45k,55k,year,USD
Line cook,Meridian,Austin,19,21.5,hour,USD
Software engineer,Tidewater,Portland,145k,180k,year,USD
Line cook,Oakum,Remote,16.5,,hour,USD
Delivery driver,Pinnacle,Denver,40k,60k,year,USD
Teacher,Cobalt,Remote,45k,55k,year,USD
Line cook,Cobalt,Denver,20,22.5,hour,USD
Line cook,Eastgate,Chicago,35k,45k,year,USD
Teacher,Meridian,Austin,4700,6100,month,USD
Data analyst,Cobalt,Austin,75k,105k,year,USD
Data analyst,Larkspur,Chicago,75k,95k,year,USD
Product manager,Kestrel,Remote,135k,180k,year,USD
Registered nurse,Pinnacle,Chicago,40,52.5,hour,USD
Registered nurse,Larkspur,Portland,41,54,hour,USD
UX designer,Dunmore,Chicago,100k,130k,year,USD
Teacher,Northwind,Chicago,45k,65k,year,USD
Line cook,Meridian,Portland,17,,hour,USD
Delivery driver,Northwind,Portland,725,850,week,USD
Sales executive,Tidewater,Denver,95k,120k,year,USD
Software engineer,Meridian,Denver,175k,215k,year,USD
Data analyst,Summit,Chicago,70k,90k,year,USD
Data analyst,Quarry,Remote,75k,90k,year,USD
Software engineer,Oakum,Denver,,200k,year,USD
Delivery driver,Larkspur,Chicago,,1000,week,USD
Sales executive,Kestrel,Austin,105k,,year,USD
Teacher,Oakum,Remote,4000,4500,month,USD
Product manager,Tidewater,Denver,95k,135k,year,USD
Sales executive,Oakum,Portland,55k,80k,year,USD
Product manager,Meridian,Portland,115k,155k,year,USD
Product manager,Summit,Portland,145k,195k,year,USD
Teacher,Dunmore,Portland,4100,4700,month,USD
UX designer,Harbor,Chicago,290,390,day,USD
Product manager,Larkspur,Remote,125k,140k,year,USD
Teacher,Alder,Austin,,,,
Electrician,Granite,Denver,29,,hour,USD
UX designer,Alder,Portland,410,490,day,USD
Registered nurse,Granite,Remote,50,58,hour,USD
Data analyst,Granite,Austin,65k,85k,year,USD
Software engineer,Summit,Chicago,160k,190k,year,USD
Data analyst,Eastgate,Chicago,,120k,year,USD
Software engineer,Redfern,Chicago,80k,105k,year,USD
Teacher,Harbor,Portland,4900,6100,month,USD
UX designer,Oakum,Denver,380,510,day,USD
Registered nurse,Ironwood,Austin,38.5,49.5,hour,USD
Software engineer,Pinnacle,Remote,155k,,year,USD
Teacher,Meridian,Chicago,4600,6200,month,USD
Software engineer,Juniper,Portland,180k,205k,year,USD
Line cook,Granite,Portland,18.5,22.5,hour,USD
Registered nurse,Meridian,Austin,27.5,31,hour,USD
Software engineer,Dunmore,Remote,150k,165k,year,USD
Software engineer,Cobalt,Portland,155k,195k,year,USD
Sales executive,Pinnacle,Denver,70k,,year,USD
Registered nurse,Fennel,Portland,47.5,53.5,hour,USD
Software engineer,Kestrel,Portland,105k,125k,year,USD
Line cook,Cobalt,Denver,20,22.5,hour,USD
Product manager,Harbor,Austin,160k,190k,year,USD
Product manager,Cobalt,Austin,95k,120k,year,USD
Software engineer,Alder,Chicago,155k,185k,year,USD
Registered nurse,Northwind,Austin,40,44.5,hour,USD
Delivery driver,Oakum,Chicago,30k,45k,year,USD
Data analyst,Cobalt,Austin,75k,105k,year,USD
Registered nurse,Northwind,Denver,75k,,year,USD
Software engineer,Birchwood,Chicago,80k,110k,year,USD
Delivery driver,Fennel,Austin,,1025,week,USD
UX designer,Redfern,Austin,260,330,day,USD
Registered nurse,Oakum,Remote,41,54.5,hour,USD
Line cook,Northwind,Chicago,16,20.5,hour,USD
Software engineer,Meridian,Austin,90k,125k,year,USD
UX designer,Summit,Denver,340,410,day,USD
Electrician,Northwind,Remote,33.5,,hour,USD
Software engineer,Fennel,Austin,145k,170k,year,USD
Teacher,Dunmore,Portland,4100,4700,month,USD
Line cook,Ironwood,Chicago,18,20,hour,USD
Registered nurse,Eastgate,Austin,35.5,46,hour,USD
Data analyst,Meridian,Portland,75k,95k,year,USD
Electrician,Alder,Chicago,60k,75k,year,USD
Registered nurse,Meridian,Austin,48.5,,hour,USD
Electrician,Cobalt,Remote,20,23,hour,USD
Product manager,Ironwood,Chicago,135k,175k,year,USD
Product manager,Alder,Austin,110k,140k,year,USD
Delivery driver,Kestrel,Remote,,1000,week,USD
Sales executive,Meridian,Portland,70k,,year,USD
Electrician,Fennel,Austin,25.5,32,hour,USD
Teacher,Alder,Portland,4200,5000,month,USD
Electrician,Alder,Remote,55k,70k,year,USD
Line cook,Oakum,Denver,,,,
Electrician,Larkspur,Denver,38,47,hour,USD
Teacher,Larkspur,Chicago,4200,5300,month,USD
Product manager,Dunmore,Chicago,95k,135k,year,USD
Line cook,Eastgate,Chicago,35k,45k,year,USD
Registered nurse,Alder,Austin,38.5,44,hour,USD
Software engineer,Tidewater,Chicago,100k,120k,year,USD
Software engineer,Eastgate,Austin,105k,145k,year,USD
UX designer,Dunmore,Portland,310,350,day,USD
UX designer,Redfern,Austin,260,330,day,USD
Sales executive,Ironwood,Remote,100k,,year,USD
Line cook,Juniper,Chicago,18.5,21.5,hour,USD
Data analyst,Pinnacle,Portland,70k,80k,year,USD
Software engineer,Ironwood,Remote,115k,,year,USD
Data analyst,Granite,Austin,60k,,year,USD
Electrician,Northwind,Remote,33.5,,hour,USD
Product manager,Juniper,Austin,175k,235k,year,USD
Software engineer,Larkspur,Remote,155k,180k,year,USD
Software engineer,Larkspur,Denver,75k,95k,year,USD
UX designer,Kestrel,Austin,,570,day,USD
Delivery driver,Harbor,Portland,625,825,week,USD
Product manager,Quarry,Austin,165k,,year,USD
Data analyst,Fennel,Chicago,50k,75k,year,USD
Electrician,Alder,Chicago,60k,75k,year,USD
Data analyst,Harbor,Remote,,95k,year,USD
Product manager,Pinnacle,Chicago,,185k,year,USD
Delivery driver,Birchwood,Austin,925,1100,week,USD
Line cook,Fennel,Austin,,20.5,hour,USD
Registered nurse,Kestrel,Portland,40,47,hour,USD
Sales executive,Summit,Remote,80k,,year,USD
Electrician,Juniper,Chicago,36,39.5,hour,USD
UX designer,Eastgate,Chicago,440,,day,USD
Line cook,Pinnacle,Remote,30k,,year,USD
UX designer,Summit,Remote,270,320,day,USD
Software engineer,Juniper,Portland,100k,,year,USD
Electrician,Tidewater,Remote,22.5,28,hour,USD
Software engineer,Oakum,Remote,90k,110k,year,USD
Product manager,Birchwood,Austin,130k,165k,year,USD
Delivery driver,Larkspur,Austin,1175,1375,week,USD
Delivery driver,Juniper,Chicago,,975,week,USD
Line cook,Granite,Austin,16.5,21.5,hour,USD
Data analyst,Dunmore,Remote,85k,110k,year,USD
Electrician,Harbor,Denver,29,,hour,USD
Software engineer,Fennel,Austin,115k,140k,year,USD
