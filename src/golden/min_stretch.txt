Mean power
From s  Available W  Harvested W  # harvested, - lost
     0       2364.9       1460.2  ####---                         sweep
     4       2364.9       2213.2  #######                         sweep
     8       2364.9       1145.4  ###----                         sweep
    12       2364.9       2239.3  #######
    16       2445.5       2441.4  #######
    20       3460.2       2638.4  ########---                     local peak
    24       6917.8       3709.4  ###########----------           local peak
    28       9638.5       9349.0  ############################-
    32       9863.8       9826.3  ##############################
    36       9863.8       9645.2  #############################-
    40       9863.8       9826.3  ##############################
    44       9863.8       9645.2  #############################-
    48       9863.8       9826.3  ##############################
    52       9863.8       9645.2  #############################-
    56       9863.8       9826.3  ##############################
    60       9863.8       9645.2  #############################-
    64       7951.5       5630.7  #################-------
    68       3916.2       2542.4  ########----                    local peak
    72       2481.9       2465.1  #######-
    76       2365.0       2239.4  #######
    80       2365.0       1460.3  ####---                         sweep
    84       2364.9       2213.2  #######                         sweep
    88       2364.9       1145.4  ###----                         sweep
    92       2364.9       2239.3  #######
    96       2367.4       2351.0  #######
   100       2401.7       2364.9  #######
   104       2455.1       2443.5  #######
   108       2975.5       2722.4  ########-                       local peak
   112       4973.1       3950.0  ############---                 local peak
   116       8124.6       7345.5  ######################---       local peak
   120       9860.7       9698.2  #############################-
   124       9365.6       8914.0  ###########################-
   128       6118.7       5233.3  ################---             local peak
   132       5130.3       4892.6  ###############-
   136       5145.5       5062.4  ###############-
   140       7558.6       6512.4  ####################---         local peak
   144       9860.4       9697.8  #############################-
   148       9863.8       9826.3  ##############################
   152       9863.8       9645.2  #############################-
   156       9742.7       9713.6  ##############################

Sweeps, each with its return to the best voltage
From s  For s  Visited  Best V  Best W  Lost Wh
     0     18      5/5   600.0  2363.3    2.673
    80     18      5/5   600.0  2363.3    2.669

Stretches on a local peak, with both peaks when their powers differed most
From s  For s  Local V  Local W  Global V  Global W  Lost Wh
    22      6    688.3   2817.8     420.8    5994.3    4.477
   110      8    625.6   3620.7     478.6    4399.1    2.023
Not listed: 3 stretches shorter than 6s

Energy over 160 s
Available               269.794 Wh  100.00%
Harvested               248.213 Wh   92.00%
Lost in sweeps            5.342 Wh    1.98%
Lost on local peaks       9.707 Wh    3.60%
Lost in other tracking    6.532 Wh    2.42%

Cost of the limits, 300.0 to 700.0 V
At any voltage          270.326 Wh  100.00%
Lost below the limits     0.532 Wh    0.20%
Lost above the limits     0.000 Wh    0.00%
Left within the limits  269.794 Wh   99.80%
