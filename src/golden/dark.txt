Mean power
From s  Available W  Harvested W  # harvested, - lost
     0          0.0          0.0                       sweep
     1          0.0          0.0                       sweep
     2          0.0          0.0                       sweep
     3          0.0          0.0
     4          0.0          0.0
     5          0.0          0.0

Sweeps, each with its return to the best voltage
From s  For s  Visited  Best V  Best W  Lost Wh
     0      6      3/3   250.0     0.0    0.000

The tracker never got to track, so this run can't show a local peak.

Energy over 6 s
Available               0.000 Wh
Harvested               0.000 Wh
Lost in sweeps          0.000 Wh
Lost on local peaks     0.000 Wh
Lost in other tracking  0.000 Wh

Cost of the limits, 250.0 to 750.0 V
At any voltage          0.000 Wh
Lost below the limits   0.000 Wh
Lost above the limits   0.000 Wh
Left within the limits  0.000 Wh
