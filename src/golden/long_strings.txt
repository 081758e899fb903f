Mean power
From s  Available W  Harvested W  # harvested, - lost
     0      26731.5       8969.4  ##########--------------------  sweep
     1      26731.5      17892.3  ####################----------  sweep
     2      26731.5      26731.5  ##############################  sweep
     3      26731.5      26593.2  ##############################
     4      26731.5      26731.5  ##############################
     5      26731.5      26593.2  ##############################

Sweeps, each with its return to the best voltage
From s  For s  Visited  Best V   Best W  Lost Wh
     0      3      3/3   750.0  26731.5    7.389

The tracker never sat on a local peak.

Energy over 6 s
Available               44.553 Wh  100.00%
Harvested               37.086 Wh   83.24%
Lost in sweeps           7.389 Wh   16.59%
Lost on local peaks      0.000 Wh    0.00%
Lost in other tracking   0.077 Wh    0.17%

Cost of the limits, 250.0 to 750.0 V
At any voltage          51.860 Wh  100.00%
Lost below the limits    0.000 Wh    0.00%
Lost above the limits    7.308 Wh   14.09%
Left within the limits  44.553 Wh   85.91%
