Mean power
From s  Available W  Harvested W  # harvested, - lost
     0      22758.8      12160.0  ################--------------  sweep, clipped
     5      22758.8      15200.0  ####################----------  sweep, clipped
    10      22758.8      18240.0  ########################------  sweep, clipped
    15      22758.8      15505.2  ####################----------  sweep, clipped
    20      21028.5      18064.5  ########################----    clipped
    25      18445.1      17310.7  #######################-
    30      17983.0      17725.9  #######################-
    35      15517.4      15474.0  ####################
    40       8038.0       5761.0  ########---
    45       5684.8       5684.7  #######
    50       5531.4       5522.8  #######
    55       5531.4       5506.1  #######
    60       5531.4       5522.8  #######
    65       5531.4       5442.1  #######
    70       5541.2       5531.6  #######
    75       5956.3       5888.7  ########
    80      12499.9       6639.3  #########-------                local peak, clipped
    85      17865.9      17795.8  #######################-
    90      17861.9      16685.0  ######################--
    95      20672.4      19000.0  #########################--     clipped
   100      22758.8      19000.0  #########################-----  clipped
   105      22758.8      19000.0  #########################-----  clipped
   110      22758.8      19000.0  #########################-----  clipped
   115      22758.8      19000.0  #########################-----  clipped

Sweeps, each with its return to the best voltage
From s  For s  Visited  Best V   Best W  Lost Wh
     0     45      4/4   600.0  18240.0   27.142

Stretches on a local peak, with both peaks when their powers differed most
From s  For s  Local V  Local W  Global V  Global W  Lost Wh
    80      5    636.1   6687.4     405.7   12333.3    7.908

Energy over 120 s
Available               515.681 Wh  100.00%
Harvested               431.473 Wh   83.67%
Clipped by power         46.905 Wh    9.10%
Clipped by current        0.231 Wh    0.04%
Lost in sweeps           27.142 Wh    5.26%
Lost on local peaks       7.908 Wh    1.53%
Lost in other tracking    2.022 Wh    0.39%

Cost of the limits, 400.0 to 700.0 V
At any voltage          516.280 Wh  100.00%
Lost below the limits     0.599 Wh    0.12%
Lost above the limits     0.000 Wh    0.00%
Left within the limits  515.681 Wh   99.88%
