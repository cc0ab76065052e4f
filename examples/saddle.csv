kind,name,on,km,bank,length_km,storage_hm3,shares_with,min_per_km,spare_hm3,people
reach,Alder,,,,100,,,6,,
reach,Beck,Alder,20,left,15,,,2,,
dam,High,Alder,70,,,40,,,,
dam,Main,Alder,30,,,900,,,39.9,
dam,Saddle,Beck,12,,,,Main,,,
town,Holt,Alder,22,,,,,,,800
town,Nook,Beck,9,,,,,,,
dam,Mill,Beck,4,,,2,,,,
town,Meet,Alder,18,,,,,,,4500
dam,Low,Alder,10,,,5,,,1000,
town,Port,Alder,5,,,,,,,30000
