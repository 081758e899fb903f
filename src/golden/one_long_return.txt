Mean power
From s  Available W  Harvested W  # harvested, - lost
     0      10725.1       8576.7  #############---                sweep
     4      10252.0       9336.6  ##############--                sweep
     8      11638.3       5103.9  ########----------              sweep
    12      18022.5       8872.4  #############--------------
    16      19727.6      16215.5  #########################-----
    20      19727.6      18175.0  ############################--
    24      19727.6      19253.3  #############################-
    28      19727.6      14113.2  #####################---------  sweep
    32      19727.6      13576.2  #####################---------  sweep
    36      19727.6      18705.7  ############################--  sweep
    40      19727.6       4119.1  ######------------------------  sweep
    44      19727.6      13236.7  ####################----------
    48      17872.2      15779.7  ########################---
    52      11498.9      10106.8  ###############--               local peak
    56       9986.2       9905.1  ###############
    60       8911.3       6632.3  ##########----                  sweep
    64       6553.0       5147.6  ########--                      sweep
    68       5145.0       2563.4  ####----                        sweep
    72       6858.4       1808.1  ###-------
    76      13785.0       6500.3  ##########-----------
    80      19531.5      19156.6  #############################-
    84      19727.6      19602.3  ##############################
    88      19727.6      13778.6  #####################---------  sweep
    92      19727.6      13576.2  #####################---------  sweep
    96      19727.6      18705.7  ############################--  sweep
   100      19727.6       4119.1  ######------------------------  sweep
   104      19727.6      13236.7  ####################----------
   108      18285.6      17474.9  ###########################-
   112      18125.5      17330.5  ##########################--
   116      18126.9      18006.3  ###########################-

Sweeps, each with its return to the best voltage
From s  For s  Visited  Best V   Best W  Lost Wh
     0     22      6/6   650.0  10105.0   25.187
    30     22      6/6   650.0  18911.5   41.083
    60     30      6/6   350.0   6906.3   21.601
    90     22      6/6   650.0  18911.5   39.659
Sweeps that left no time to track: 1 of 4
Try a longer --sweep-interval, a shorter --tick or a larger --step.

Stretches on a local peak, with both peaks when their powers differed most
From s  For s  Local V  Local W  Global V  Global W  Lost Wh
    52      2    675.5  10298.7     425.6   12936.6    1.484

Energy over 120 s
Available               535.005 Wh  100.00%
Harvested               403.016 Wh   75.33%
Lost in sweeps          127.531 Wh   23.84%
Lost on local peaks       1.484 Wh    0.28%
Lost in other tracking    2.974 Wh    0.56%

Cost of the limits, 250.0 to 750.0 V
At any voltage          535.005 Wh  100.00%
Lost below the limits     0.000 Wh    0.00%
Lost above the limits     0.000 Wh    0.00%
Left within the limits  535.005 Wh  100.00%
