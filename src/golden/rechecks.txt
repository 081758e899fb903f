Mean power
From s  Available W  Harvested W  # harvested, - lost
     0      19727.6       8508.2  #############-----------------  sweep
     3      19727.6      11891.8  ##################------------  sweep
     6      19727.6      15260.5  #######################-------  sweep
     9      19727.6      18499.9  ############################--  sweep
    12      19727.6      18911.5  #############################-  sweep
    15      19727.6       1330.1  ##----------------------------  sweep
    18      18844.2      13702.2  #####################--------
    21      17975.0      17332.7  ##########################-
    24      16579.6      11254.6  #################--------
    27      15621.0      15220.4  #######################-
    30      15571.7      15336.7  #######################-
    33      15008.5       6708.4  ##########-------------         sweep
    36      12284.6       9181.3  ##############-----             sweep
    39       8386.4       8307.7  #############                   sweep
    42       5014.0       4564.4  #######-                        sweep
    45       4862.1       4630.3  #######                         sweep
    48       4742.5          0.0  -------                         sweep
    51       4729.8       4722.1  #######                         sweep
    54       4729.8       4453.1  #######
    57       4729.8       4055.8  ######-
    60       4729.8       3634.5  ######-
    63       4729.8       3206.6  #####--
    66       4729.8       2101.0  ###----                         sweep
    69       4729.9       2922.0  ####---                         sweep
    72       4823.5       3744.7  ######-                         sweep
    75       5096.1       4568.6  #######-                        sweep
    78       7443.6       5363.8  ########---                     sweep
    81      12543.7          0.0  -------------------             sweep
    84      14971.7      12103.5  ##################-----         sweep
    87      15410.2      13253.6  ####################---
    90      15440.1      13813.7  #####################--
    93      15482.1      14868.6  #######################-

Sweeps, each with its return to the best voltage
From s  For s  Visited  Best V   Best W  Lost Wh
     0     24      6/6   650.0  18911.5   41.457
    33     33      6/6   350.0   9181.3   17.069
    66     21      6/6   385.0  12103.5   19.612
Sweeps that left no time to track: 1 of 3
Try a longer --sweep-interval, a shorter --tick or a larger --step.

The tracker never sat on a local peak.

Energy over 96 s
Available               314.646 Wh  100.00%
Harvested               227.877 Wh   72.42%
Lost in sweeps           78.138 Wh   24.83%
Lost on local peaks       0.000 Wh    0.00%
Lost in other tracking    8.631 Wh    2.74%

Cost of the limits, 250.0 to 750.0 V
At any voltage          314.646 Wh  100.00%
Lost below the limits     0.000 Wh    0.00%
Lost above the limits     0.000 Wh    0.00%
Left within the limits  314.646 Wh  100.00%
