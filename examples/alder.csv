kind,name,on,km,bank,length_km,storage_hm3
reach,River Alder,,,,168,
town,Aldermouth,River Alder,3,,,
gauge,Tidal Limit,River Alder,11.5,,,
town,Stoke Ferry,River Alder,38,,,
dam,Kingsweir,River Alder,52,,,18.4
gauge,Marl Bridge,River Alder,77,,,
town,Castle Marl,River Alder,81,,,
dam,Highgate Dam,River Alder,104,,,612
town,Alderhead,River Alder,147,,,
dam,Black Tarn,River Alder,161,,,7.25
reach,River Wren,River Alder,24,left,61,
town,Wrenfoot,River Wren,2,,,
gauge,Osier Mill,River Wren,19,,,
dam,Long Water,River Wren,37,,,96.5
reach,Teal Brook,River Wren,14,right,17,
town,Tealby,Teal Brook,4,,,
dam,Teal Pool,Teal Brook,11,,,1.8
reach,Pipit Beck,River Wren,46,left,9,
dam,Pipit Tailings,Pipit Beck,5,,,0.65
reach,Rush Drain,River Alder,8,right,12,
reach,River Sallow,River Alder,45,right,58,
gauge,Sallow Lock,River Sallow,3,,,
town,Market Sallow,River Sallow,21,,,
dam,Withy Dam,River Sallow,40,,,143
reach,Coppice Burn,River Sallow,12,right,14,
dam,Coppice Pond,Coppice Burn,6,,,0.4
reach,Hazel Water,River Sallow,29,left,22,
town,Hazelwick,Hazel Water,3,,,
dam,Lower Hazel,Hazel Water,9,,,12
dam,Upper Hazel,Hazel Water,16,,,31.2
reach,Nut Gill,Hazel Water,12,left,3,
reach,Mill Leat,River Alder,66,right,8,
dam,Abbey Pond,Mill Leat,2.5,,,0.12
reach,Marl Brook,River Alder,88,left,19,
town,Upper Marl,Marl Brook,6,,,
gauge,Clay Cross,Marl Brook,13,,,
reach,River Ravel,River Alder,126,left,74,
gauge,Ravel Foot,River Ravel,2,,,
town,Ravelstone,River Ravel,18,,,
dam,Great Ravel Dam,River Ravel,41,,,1240
reach,Heron Water,River Ravel,27,left,26,
town,Heronsgate,Heron Water,5,,,
dam,Heron Crag,Heron Water,15,,,58
reach,Snow Beck,River Ravel,,head,11,
gauge,Summit Flume,Snow Beck,7,,,
