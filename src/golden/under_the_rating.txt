Mean power
From s  Available W  Harvested W  # harvested, - lost
     0       1464.2        893.2  ##################------------  sweep, clipped
     1       1464.2       1253.2  ##########################----  sweep, clipped
     2       1464.2       1284.7  ##########################----  local peak, clipped
     3       1464.2       1118.4  #######################-------  local peak, clipped
     4       1464.2       1284.7  ##########################----  local peak, clipped
     5       1464.2       1253.2  ##########################----  local peak, clipped

Sweeps, each with its return to the best voltage
From s  For s  Visited  Best V  Best W  Lost Wh
     0      2      2/2   260.0  1253.2    0.126

Stretches on a local peak, with both peaks when their powers differed most
From s  For s  Local V  Local W  Global V  Global W  Lost Wh
     2      4    269.4   1284.9     161.9    1300.0    0.072

Energy over 6 s
Available               2.440 Wh  100.00%
Harvested               1.969 Wh   80.67%
Clipped by power        0.274 Wh   11.22%
Clipped by current      0.000 Wh    0.00%
Lost in sweeps          0.126 Wh    5.16%
Lost on local peaks     0.072 Wh    2.95%
Lost in other tracking  0.000 Wh    0.00%

Cost of the limits, 100.0 to 300.0 V
At any voltage          2.440 Wh  100.00%
Lost below the limits   0.000 Wh    0.00%
Lost above the limits   0.000 Wh    0.00%
Left within the limits  2.440 Wh  100.00%
