district,column,row,households,residents,stove,firing,heat_kw,hookups
Songinokhairkhan,3,4,816,3182,ger stove,workers,4,
Songinokhairkhan,3,4,1333,4932,wall stove,home all day,8,
Songinokhairkhan,4,4,1263,4925,ger stove,home all day,4,west
Songinokhairkhan,4,4,1952,7222,wall stove,workers,8,west
Songinokhairkhan,5,4,926,3611,ger stove,workers,4,
Songinokhairkhan,5,4,1636,6053,wall stove,home all day,8,
Songinokhairkhan,6,4,1198,4672,ger stove,home all day,6,
Songinokhairkhan,6,4,2138,7910,wall stove,workers,8,
Songinokhairkhan,7,4,1200,4680,ger stove,workers,4.5,
Songinokhairkhan,7,4,1399,5176,wall stove,home all day,8,
Songinokhairkhan,3,5,926,3611,ger stove,workers,6,west
Songinokhairkhan,3,5,1630,6031,wall stove,home all day,10,west
Songinokhairkhan,4,5,1286,5015,ger stove,workers,4.5,
Songinokhairkhan,4,5,1121,4147,wall stove,workers,8,
Songinokhairkhan,5,5,1185,4621,ger stove,home all day,5,
Songinokhairkhan,5,5,1420,5254,wall stove,workers,8,
Songinokhairkhan,6,5,954,3720,ger stove,home all day,6,
Songinokhairkhan,6,5,1537,5686,wall stove,workers,8,
Songinokhairkhan,7,5,1371,5346,ger stove,home all day,5,
Songinokhairkhan,7,5,1580,5846,wall stove,home all day,12,
Songinokhairkhan,3,6,1153,4496,ger stove,home all day,6,
Songinokhairkhan,3,6,1462,5409,wall stove,workers,8,
Songinokhairkhan,4,6,1190,4641,ger stove,home all day,5,
Songinokhairkhan,4,6,1700,6290,wall stove,home all day,10,
Songinokhairkhan,5,6,708,2761,ger stove,workers,6,west
Songinokhairkhan,5,6,893,3304,wall stove,workers,9,west
Songinokhairkhan,6,6,1111,4332,ger stove,home all day,6,west
Songinokhairkhan,6,6,1847,6833,wall stove,workers,9,west
Songinokhairkhan,7,6,1093,4262,ger stove,home all day,5,
Songinokhairkhan,7,6,1284,4750,wall stove,home all day,10,
Bayangol,8,5,1239,4832,ger stove,workers,4.5,west gas
Bayangol,8,5,1671,6182,wall stove,workers,9,west gas
Bayangol,9,5,1009,3935,ger stove,workers,5,gas
Bayangol,9,5,1855,6863,wall stove,home all day,8,gas
Bayangol,8,6,865,3373,ger stove,home all day,4.5,west gas
Bayangol,8,6,1030,3811,wall stove,workers,12,west gas
Bayangol,9,6,1679,6548,ger stove,home all day,6,gas
Bayangol,9,6,1641,6071,wall stove,home all day,12,gas
Chingeltei,11,2,865,3373,ger stove,workers,4.5,center
Chingeltei,11,2,950,3515,wall stove,home all day,9,center
Chingeltei,12,2,858,3346,ger stove,workers,4,center
Chingeltei,12,2,969,3585,wall stove,home all day,8,center
Chingeltei,11,3,686,2675,ger stove,home all day,5,center
Chingeltei,11,3,1066,3944,wall stove,home all day,12,center
Chingeltei,12,3,962,3751,ger stove,home all day,6,
Chingeltei,12,3,890,3293,wall stove,home all day,10,
Chingeltei,11,4,660,2574,ger stove,home all day,6,center
Chingeltei,11,4,1122,4151,wall stove,workers,8,center
Chingeltei,12,4,1084,4227,ger stove,workers,5,center
Chingeltei,12,4,923,3415,wall stove,workers,10,center
Chingeltei,11,5,1381,5385,ger stove,workers,5,center gas
Chingeltei,11,5,1218,4506,wall stove,workers,9,center gas
Chingeltei,12,5,1614,6294,ger stove,workers,4.5,gas
Chingeltei,12,5,1529,5657,wall stove,home all day,10,gas
Chingeltei,11,6,1644,6411,ger stove,home all day,5,gas
Chingeltei,11,6,1357,5020,wall stove,workers,10,gas
Chingeltei,12,6,1324,5163,ger stove,home all day,4,gas
Chingeltei,12,6,1141,4221,wall stove,workers,8,gas
Sukhbaatar,13,2,649,2531,ger stove,workers,6,center
Sukhbaatar,13,2,1020,3774,wall stove,home all day,8,center
Sukhbaatar,14,2,974,3798,ger stove,workers,6,center
Sukhbaatar,14,2,1631,6034,wall stove,workers,12,center
Sukhbaatar,13,3,1055,4114,ger stove,home all day,6,
Sukhbaatar,13,3,1480,5476,wall stove,home all day,8,
Sukhbaatar,14,3,935,3646,ger stove,workers,6,center
Sukhbaatar,14,3,1501,5553,wall stove,workers,12,center
Sukhbaatar,13,4,979,3818,ger stove,workers,4,
Sukhbaatar,13,4,1353,5006,wall stove,workers,8,
Sukhbaatar,14,4,1143,4457,ger stove,workers,4.5,center
Sukhbaatar,14,4,987,3651,wall stove,workers,10,center
Sukhbaatar,13,5,741,2889,ger stove,home all day,5,
Sukhbaatar,13,5,906,3352,wall stove,home all day,9,
Sukhbaatar,14,5,703,2741,ger stove,home all day,4.5,
Sukhbaatar,14,5,710,2627,wall stove,workers,8,
Bayanzurkh,16,5,1835,7156,ger stove,workers,4.5,
Bayanzurkh,16,5,1797,6648,wall stove,workers,12,
Bayanzurkh,17,5,1159,4520,ger stove,home all day,4,east
Bayanzurkh,17,5,1941,7181,wall stove,workers,9,east
Bayanzurkh,18,5,788,3073,ger stove,home all day,4,east
Bayanzurkh,18,5,1413,5228,wall stove,workers,12,east
Bayanzurkh,19,5,1352,5272,ger stove,workers,5,
Bayanzurkh,19,5,1131,4184,wall stove,home all day,12,
Bayanzurkh,20,5,1145,4465,ger stove,home all day,4.5,
Bayanzurkh,20,5,1721,6367,wall stove,home all day,9,
Bayanzurkh,16,6,1145,4465,ger stove,workers,6,east
Bayanzurkh,16,6,1529,5657,wall stove,workers,9,east
Bayanzurkh,17,6,1624,6333,ger stove,workers,5,
Bayanzurkh,17,6,1581,5849,wall stove,workers,10,
Bayanzurkh,18,6,1985,7741,ger stove,workers,6,east
Bayanzurkh,18,6,1668,6171,wall stove,home all day,9,east
Bayanzurkh,19,6,2002,7807,ger stove,home all day,6,east
Bayanzurkh,19,6,1876,6941,wall stove,home all day,12,east
Bayanzurkh,20,6,914,3564,ger stove,workers,5,
Bayanzurkh,20,6,1297,4798,wall stove,home all day,12,
Bayanzurkh,16,7,1398,5452,ger stove,home all day,4,
Bayanzurkh,16,7,1878,6948,wall stove,workers,9,
Bayanzurkh,17,7,1424,5553,ger stove,workers,4.5,east
Bayanzurkh,17,7,2416,8939,wall stove,home all day,9,east
Bayanzurkh,18,7,1830,7137,ger stove,home all day,6,
Bayanzurkh,18,7,1691,6256,wall stove,workers,12,
Bayanzurkh,19,7,1203,4691,ger stove,workers,6,east
Bayanzurkh,19,7,2067,7647,wall stove,workers,10,east
Bayanzurkh,20,7,1797,7008,ger stove,workers,4.5,
Bayanzurkh,20,7,1973,7300,wall stove,workers,10,
Khan-Uul,6,10,1697,6618,ger stove,home all day,5,center
Khan-Uul,6,10,2155,7973,wall stove,workers,8,center
Khan-Uul,7,10,1232,4804,ger stove,workers,5,center
Khan-Uul,7,10,1868,6911,wall stove,workers,9,center
Khan-Uul,8,10,977,3810,ger stove,workers,5,center
Khan-Uul,8,10,1394,5157,wall stove,home all day,9,center
Central flats,8,7,10216,33712,district heat,always,5,center
Central flats,8,8,10842,35778,district heat,always,5,center
Central flats,9,7,8148,26888,district heat,always,5,center
Central flats,9,8,10051,33168,district heat,always,5,center
Central flats,10,7,8302,27396,district heat,always,5,center
Central flats,10,8,8125,26812,district heat,always,5,center
Central flats,11,7,8151,26898,district heat,always,5,center
Central flats,11,8,12142,40068,district heat,always,5,center
Central flats,12,7,12514,41296,district heat,always,5,center
Central flats,12,8,9552,31521,district heat,always,5,center
Central flats,13,7,12212,40299,district heat,always,5,center
Central flats,13,8,11889,39233,district heat,always,5,center
Central flats,14,7,10012,33039,district heat,always,5,center
Central flats,14,8,11662,38484,district heat,always,5,center
Central flats,15,7,8870,29271,district heat,always,5,center
Central flats,15,8,13392,44193,district heat,always,5,center
Central flats,16,8,13325,43972,district heat,always,5,center
