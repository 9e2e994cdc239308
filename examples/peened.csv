# Two points of a peened bar, in MPa and degrees Celsius.
sxx,syy,szz,sxy,syz,szx,temperature,peen_sxx,peen_syy,peen_szz,peen_sxy,peen_syz,peen_szx
# 1: at the surface, a push of 150 is left, and the load adds a pull of 200
200,0,0,0,0,0,20,-150,0,0,0,0,0
# 2: deeper in, a pull of 150 is left, and the load adds a pull of 40
40,0,0,0,0,0,20,150,0,0,0,0,0
