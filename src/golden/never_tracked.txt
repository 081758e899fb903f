Mean power
From s  Available W  Harvested W  # harvested, - lost
     0      19727.6       8847.0  #############-----------------  sweep
     4      19727.6      10201.4  ################--------------  sweep
     8      19727.6      11554.0  ##################------------  sweep
    12      19727.6      12904.5  ####################----------  sweep
    16      19267.9      14212.5  ######################-------   sweep
    20      17943.9      14581.7  ######################-----     sweep
    24      16121.7      14301.3  ######################---       sweep
    28      15586.0      14167.4  ######################--        sweep
    32      14903.4      14553.9  ######################-         sweep
    36      10952.1       9235.8  ##############---               sweep
    40       6143.4       4878.5  #######--                       sweep
    44       4864.1       1861.7  ###----                         sweep
    48       4736.2          0.0  -------                         sweep
    52       4729.8          0.0  -------
    56       4729.8          0.0  -------
    60       4729.8       2183.6  ###----                         sweep
    64       4729.8       2512.8  ####---                         sweep
    68       4734.0       2841.5  ####---                         sweep
    72       4909.8       3192.8  #####--                         sweep
    76       6322.2       4186.0  ######----                      sweep
    80      12207.3      11517.4  ##################-             sweep
    84      15201.5      13926.4  #####################--         sweep
    88      15430.8      14057.3  #####################--         sweep
    92      15782.5      15111.0  #######################-        sweep
    96      19514.8      19444.5  ##############################  sweep
   100      19727.6      18175.0  ############################--  sweep
   104      19727.6      13236.7  ####################----------  sweep
   108      19727.6       4119.1  ######------------------------  sweep
   112      19727.6       3099.8  #####-------------------------
   116      19727.6       5332.2  ########----------------------

Sweeps, each with its return to the best voltage
From s  For s  Visited  Best V   Best W  Lost Wh
     0     60    26/26   570.0  14801.4   75.099
    60     60    26/26   630.0  19595.2   76.961
Sweeps that left no time to track: 2 of 2
Try a longer --sweep-interval, a shorter --tick or a larger --step.

The tracker never got to track, so this run can't show a local peak.

Energy over 120 s
Available               445.655 Wh  100.00%
Harvested               293.595 Wh   65.88%
Lost in sweeps          152.060 Wh   34.12%
Lost on local peaks       0.000 Wh    0.00%
Lost in other tracking    0.000 Wh    0.00%

Cost of the limits, 250.0 to 750.0 V
At any voltage          445.655 Wh  100.00%
Lost below the limits     0.000 Wh    0.00%
Lost above the limits     0.000 Wh    0.00%
Left within the limits  445.655 Wh  100.00%
