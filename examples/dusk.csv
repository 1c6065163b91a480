frame,seconds,sun,moon,lamp
0,0.000,60000,0,0
1,1.000,60000,0,65535
2,2.000,60000,20000,65535
3,3.000,45000,40000,65535
4,4.000,30000,40000,65535
5,5.000,15000,40000,0
6,6.000,0,40000,0
