Mean power
From s  Available W  Harvested W  # harvested, - lost
     0      20744.0      20299.3  #############################-  sweep
    10      20744.0      20657.3  ##############################  sweep
    20      19163.3      19162.7  ############################    sweep
    30      16377.8      16361.5  ########################
    40       5328.2       5290.3  ########
    50       4996.7       4996.2  #######
    60       4996.7       4996.2  #######
    70       5005.6       5000.4  #######
    80       6458.1       6160.4  #########
    90      15685.7      15576.2  #######################
   100      20744.0      20742.7  ##############################
   110      20744.0      20741.4  ##############################

Sweeps, each with its return to the best voltage
From s  For s  Visited  Best V   Best W  Lost Wh
     0     80      3/3   600.0  20657.3    1.646

The tracker never sat on a local peak.

Energy over 120 s
Available               447.190 Wh  100.00%
Harvested               444.402 Wh   99.38%
Lost in sweeps            1.646 Wh    0.37%
Lost on local peaks       0.000 Wh    0.00%
Lost in other tracking    1.142 Wh    0.26%

Cost of the limits, 580.0 to 620.0 V
At any voltage          469.038 Wh  100.00%
Lost below the limits    20.273 Wh    4.32%
Lost above the limits     1.575 Wh    0.34%
Left within the limits  447.190 Wh   95.34%
