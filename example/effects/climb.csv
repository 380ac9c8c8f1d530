time_s,surge_mm,pitch_deg
0,0,0
8,100,-18
12,100,-18
20,0,0
