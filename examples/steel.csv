# Made-up figures that resemble a mild steel, in degrees Celsius and MPa. Not for real designs.
temperature,strength
20,250
100,240
200,215
300,185
400,160
500,130
