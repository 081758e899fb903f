Mean power
From s  Available W  Harvested W  # harvested, - lost
     0      19727.6      16923.6  ##########################----  sweep
     1      19727.6      19636.0  ##############################  sweep
     2      19727.6      13371.2  ####################----------  sweep
     3      19727.6      18286.9  ############################--
     4      19727.6      19712.7  ##############################
     5      19727.6      19636.0  ##############################
     6      19727.6      16923.6  ##########################----  sweep
     7      19727.6      19636.0  ##############################  sweep
     8      19727.6      13371.2  ####################----------  sweep
     9      19727.6      18286.9  ############################--
    10      19727.6      19712.7  ##############################
    11      19727.6      19636.0  ##############################
    12      19727.6      16923.6  ##########################----  sweep
    13      19727.6      19636.0  ##############################  sweep
    14      19727.6      13371.2  ####################----------  sweep
    15      19727.6      18286.9  ############################--
    16      19727.6      19712.7  ##############################

Sweeps, each with its return to the best voltage
From s  For s  Visited  Best V   Best W  Lost Wh
     0      6      3/3   600.0  19636.0    3.000
     6      6      3/3   600.0  19636.0    3.000
    12      5      3/3   600.0  19636.0    2.974
Sweeps that left no time to track: 2 of 3
Try a longer --sweep-interval, a shorter --tick or a larger --step.

The tracker never got to track, so this run can't show a local peak.

Energy over 17 s
Available               93.158 Wh  100.00%
Harvested               84.184 Wh   90.37%
Lost in sweeps           8.974 Wh    9.63%
Lost on local peaks      0.000 Wh    0.00%
Lost in other tracking   0.000 Wh    0.00%

Cost of the limits, 500.0 to 700.0 V
At any voltage          93.158 Wh  100.00%
Lost below the limits    0.000 Wh    0.00%
Lost above the limits    0.000 Wh    0.00%
Left within the limits  93.158 Wh  100.00%
