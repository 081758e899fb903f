Mean power
From s  Available W  Harvested W  # harvested, - lost
     0       6740.5       2247.7  ##########--------------------  sweep
     1       6740.5       4494.5  ####################----------  sweep

Sweeps, each with its return to the best voltage
From s  For s  Visited  Best V  Best W  Lost Wh
     0      2      2/3   500.0  4494.5    1.872

The tracker never got to track, so this run can't show a local peak.

Energy over 2 s
Available               3.745 Wh  100.00%
Harvested               1.873 Wh   50.01%
Lost in sweeps          1.872 Wh   49.99%
Lost on local peaks     0.000 Wh    0.00%
Lost in other tracking  0.000 Wh    0.00%

Cost of the limits, 250.0 to 750.0 V
At any voltage          49.503 Wh  100.00%
Lost below the limits    0.000 Wh    0.00%
Lost above the limits   45.758 Wh   92.44%
Left within the limits   3.745 Wh    7.56%
