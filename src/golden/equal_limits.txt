Mean power
From s  Available W  Harvested W  # harvested, - lost
     0      19855.3      19855.3  ##############################  sweep
     1      19855.3      19855.3  ##############################
     2      19855.3      19855.3  ##############################

Sweeps, each with its return to the best voltage
From s  For s  Visited  Best V   Best W  Lost Wh
     0      1      1/1   650.0  19855.3    0.000

The tracker never sat on a local peak.

Energy over 3 s
Available               16.546 Wh  100.00%
Harvested               16.546 Wh  100.00%
Lost in sweeps           0.000 Wh    0.00%
Lost on local peaks      0.000 Wh    0.00%
Lost in other tracking   0.000 Wh    0.00%

Cost of the limits, 650.0 to 650.0 V
At any voltage          17.287 Wh  100.00%
Lost below the limits    0.741 Wh    4.28%
Lost above the limits    0.000 Wh    0.00%
Left within the limits  16.546 Wh   95.72%
