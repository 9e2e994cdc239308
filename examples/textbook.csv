# Six states of stress, in MPa and degrees Celsius.
sxx,syy,szz,sxy,syz,szx,temperature
# 1: a simple pull
200,0,0,0,0,0,20
# 2: the same pull, in hot metal
200,0,0,0,0,0,300
# 3: pure shear, as in a twisted shaft
0,0,0,135,0,0,20
# 4: more shear
0,0,0,0,160,0,20
# 5: an even pull on all sides, as ahead of a crack
300,300,300,0,0,0,20
# 6: hotter than the strength data
10,0,0,0,0,0,650
