Mean power
From s  Available W  Harvested W  # harvested, - lost
     0       5103.5       2225.3  ####------                      sweep
     1       5193.6       3786.1  ########--                      sweep
     2       5294.2       5230.7  ##########-                     sweep
     3       5401.0       5334.9  ###########
     4       5510.8       5440.5  ###########
     5       7578.5       5547.0  ###########----                 local peak
     6       9542.0       5656.7  ###########--------             local peak
     7      11259.0       5776.8  ############----------          local peak
     8      13161.9       6148.9  ############--------------      local peak
     9      15022.8       7526.7  ###############---------------  local peak

Sweeps, each with its return to the best voltage
From s  For s  Visited  Best V  Best W  Lost Wh
     0      3      3/3   610.0  5230.7    1.208

Stretches on a local peak, with both peaks when their powers differed most
From s  For s  Local V  Local W  Global V  Global W  Lost Wh
     5      5    678.0   6181.1     410.7   13161.9    7.197

Energy over 10 s
Available               23.074 Wh  100.00%
Harvested               14.632 Wh   63.41%
Lost in sweeps           1.208 Wh    5.24%
Lost on local peaks      7.197 Wh   31.19%
Lost in other tracking   0.038 Wh    0.16%

Cost of the limits, 250.0 to 750.0 V
At any voltage          23.212 Wh  100.00%
Lost below the limits    0.138 Wh    0.59%
Lost above the limits    0.000 Wh    0.00%
Left within the limits  23.074 Wh   99.41%
