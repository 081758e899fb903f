time_s,light_w_m2,move,voltage_v,harvested_w,available_w,best_voltage_v,local_peak_v
0.000,948.8,sweep,100.0,849.229,1910.033,252.8,
0.100,948.8,up,110.0,932.171,1910.033,252.8,
0.200,948.8,up,120.0,1014.876,1910.033,252.8,
0.300,948.8,up,130.0,1096.561,1910.033,252.8,
0.400,948.8,up,140.0,1176.452,1910.033,252.8,
0.500,948.8,up,150.0,1249.035,1910.033,252.8,
0.600,948.8,up,160.0,1328.268,1910.033,252.8,
0.700,948.8,up,170.0,1406.803,1910.033,252.8,
0.800,948.8,up,180.0,1479.990,1910.033,252.8,
0.900,948.8,up,190.0,1557.633,1910.033,252.8,
1.000,948.8,up,200.0,1634.513,1910.033,252.8,
1.100,948.8,up,210.0,1702.729,1910.033,252.8,
1.200,948.8,up,220.0,1706.477,1910.033,252.8,
1.300,948.8,up,230.0,1768.107,1910.033,252.8,
1.400,948.8,up,240.0,1838.564,1910.033,252.8,
1.500,948.8,up,250.0,1903.556,1910.033,252.8,
1.600,948.8,up,260.0,1869.126,1910.033,252.8,
1.700,948.8,down,250.0,1903.556,1910.033,252.8,
1.800,948.8,down,240.0,1838.564,1910.033,252.8,
1.900,948.8,up,250.0,1903.556,1910.033,252.8,
