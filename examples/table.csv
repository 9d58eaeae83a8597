temperature,14,15,16,17,18
30,1200,700,450,300,200
40,760,440,270,180,120
50,340,200,120,80,55
60,150,90,55,35,25
70,85,50,30,20,14
80,45,28,17,11,8
