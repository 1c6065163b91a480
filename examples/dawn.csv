frame,seconds,1,2,3,lamp
0,0.000,0,0,0,0
1,0.500,7500,7500,7500,0
2,1.000,15000,15000,15000,0
3,1.500,22500,22500,22500,0
4,2.000,30000,16250,65535,65535
5,2.500,37500,10000,65535,65535
6,3.000,45000,10000,45000,16384
7,3.500,52500,10000,52500,0
8,4.000,60000,10000,60000,0
