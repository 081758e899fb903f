Mean power
From s  Available W  Harvested W  # harvested, - lost
     0      19727.6      17250.5  ##########################----  sweep
     1      19727.6      18784.2  #############################-  sweep
     2      19727.6      19718.2  ##############################  sweep
     3      19727.6      18286.9  ############################--  sweep
     4      19727.6      11481.1  #################-------------  sweep
     5      19727.6      18286.9  ############################--
     6      19727.6      19718.2  ##############################
     7      19727.6      18286.9  ############################--
     8      19727.6      19718.2  ##############################
     9      19727.6      17250.5  ##########################----  sweep
    10      19727.6      18784.2  #############################-  sweep
    11      19727.6      18286.9  ############################--  sweep
    12      19727.6      11481.1  #################-------------  sweep
    13      19727.6      19718.2  ##############################  sweep
    14      19727.6      18286.9  ############################--
    15      19727.6      19718.2  ##############################
    16      19727.6      18784.2  #############################-
    17      19727.6      19718.2  ##############################
    18      19727.6      17250.5  ##########################----  sweep
    19      19727.6      18784.2  #############################-  sweep
    20      19727.6      18286.9  ############################--  sweep
    21      19727.6      11481.1  #################-------------  sweep

Sweeps, each with its return to the best voltage
From s  For s  Visited  Best V   Best W  Lost Wh
     0      7      5/5   610.0  19718.2    4.047
     9      5      5/5   610.0  19718.2    3.644
    18      4      4/5   560.0  18784.2    3.641

The tracker never sat on a local peak.

Energy over 22 s
Available               120.558 Wh  100.00%
Harvested               108.156 Wh   89.71%
Lost in sweeps           11.331 Wh    9.40%
Lost on local peaks       0.000 Wh    0.00%
Lost in other tracking    1.070 Wh    0.89%

Cost of the limits, 510.0 to 710.0 V
At any voltage          120.558 Wh  100.00%
Lost below the limits     0.000 Wh    0.00%
Lost above the limits     0.000 Wh    0.00%
Left within the limits  120.558 Wh  100.00%
