Mean power
From s  Available W  Harvested W  # harvested, - lost
     0      20744.0       8957.8  #############-----------------  sweep
     1      20744.0      15361.5  ######################--------  sweep
     2      20744.0      20737.1  ##############################  sweep
     3      20744.0      20744.0  ##############################
     4      20744.0      20734.7  ##############################
     5      20744.0      20744.0  ##############################

Sweeps, each with its return to the best voltage
From s  For s  Visited  Best V   Best W  Lost Wh
     0      3      3/3   610.0  20737.1    4.771

The tracker never sat on a local peak.

Energy over 6 s
Available               34.573 Wh  100.00%
Harvested               29.800 Wh   86.19%
Lost in sweeps           4.771 Wh   13.80%
Lost on local peaks      0.000 Wh    0.00%
Lost in other tracking   0.003 Wh    0.01%

Cost of the limits, 250.0 to 750.0 V
At any voltage          34.573 Wh  100.00%
Lost below the limits    0.000 Wh    0.00%
Lost above the limits    0.000 Wh    0.00%
Left within the limits  34.573 Wh  100.00%
