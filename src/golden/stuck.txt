Mean power
From s  Available W  Harvested W  # harvested, - lost
   0.0        249.8         77.7  ##-----                         sweep
   2.0        249.8        164.6  #####--                         sweep
   4.0        249.8        233.1  #######                         sweep
   6.0        249.8        158.5  #####--                         sweep
   8.0        249.8        246.1  #######
  10.0        249.8        249.0  #######
  12.0        249.8        249.0  #######
  14.0        249.8        249.0  #######
  16.0        249.8        249.0  #######
  18.0        249.8        249.0  #######
  20.0        249.8        249.0  #######
  22.0        249.8        249.0  #######
  24.0        249.8        249.0  #######
  26.0        249.8        249.0  #######
  28.0        249.8        249.0  #######
  30.0        249.8         77.7  ##-----                         sweep
  32.0        249.8        164.6  #####--                         sweep
  34.0        254.1        238.3  #######                         sweep
  36.0        260.0        188.5  #####---                        sweep
  38.0        262.2        259.9  ########
  40.0        263.1        262.1  ########
  42.0        266.4        263.8  ########
  44.0        274.8        273.3  ########
  46.0        350.2        275.6  ########--                      local peak
  48.0        432.1        276.1  ########----                    local peak
  50.0        471.9        278.5  ########------                  local peak
  52.0        487.5        286.6  ########------                  local peak
  54.0        525.5        291.3  ########-------                 local peak
  56.0        657.8        293.3  ########-----------             local peak
  58.0        729.7        294.5  #########------------           local peak
  60.0        756.0        312.3  #########-------------          sweep
  62.0        763.9        657.0  ###################---          sweep
  64.0        862.1        783.1  #######################--       sweep
  66.0        979.6        829.9  ########################----    sweep
  68.0       1022.7        976.4  ############################--
  70.0       1034.7       1030.5  ##############################
  72.0       1037.2       1032.8  ##############################
  74.0       1037.2       1032.8  ##############################
  76.0       1037.2       1032.8  ##############################
  78.0       1037.2       1032.8  ##############################

Sweeps, each with its return to the best voltage
From s  For s  Visited  Best V  Best W  Lost Wh
   0.0   10.0    13/13   120.0   249.6    0.205
  30.0   10.0    13/13   120.0   254.4    0.193
  60.0    8.5    13/13   130.0   915.9    0.438

Stretches on a local peak, with both peaks when their powers differed most
From s  For s  Local V  Local W  Global V  Global W  Lost Wh
  46.0   14.0    138.0    298.4      91.3     744.4    0.922

Energy over 80.0 s
Available               10.584 Wh  100.00%
Harvested                8.786 Wh   83.01%
Lost in sweeps           0.836 Wh    7.90%
Lost on local peaks      0.922 Wh    8.71%
Lost in other tracking   0.040 Wh    0.38%

Cost of the limits, 20.0 to 140.0 V
At any voltage          10.584 Wh  100.00%
Lost below the limits    0.000 Wh    0.00%
Lost above the limits    0.000 Wh    0.00%
Left within the limits  10.584 Wh  100.00%
