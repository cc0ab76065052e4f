kind,name,on,km,bank,length_km,storage_hm3,shares_with,min_per_km,spare_hm3,people
reach,Feather,,,,117,,,9,,
reach,Yuba,Feather,44,left,64,,,5,,
dam,Oroville,Feather,115,,,4364,,,,
dam,Englebright,Yuba,38,,,86,,,,
town,Marysville,Yuba,1,,,,,,,12800
town,Marysville West,Feather,45,,,,Marysville,,,
town,Nicolaus,Feather,15,,,,,,,200
