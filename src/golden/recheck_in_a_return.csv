time_s,light_w_m2,move,voltage_v,harvested_w,available_w,best_voltage_v,local_peak_v
0.000,1000.0,sweep,540.0,19163.663,20744.050,614.8,
1.000,1000.0,sweep,610.0,20737.058,20744.050,614.8,
2.000,1000.0,sweep,680.0,17166.855,20744.050,614.8,
3.000,1000.0,sweep,750.0,1852.382,20744.050,614.8,
4.000,1000.0,return,733.0,6717.033,20744.050,614.8,
5.000,1000.0,return,716.0,10873.007,20744.050,614.8,
6.000,1000.0,sweep,540.0,19163.663,20744.050,614.8,
7.000,1000.0,sweep,610.0,20737.058,20744.050,614.8,
8.000,1000.0,sweep,680.0,17166.855,20744.050,614.8,
9.000,1000.0,sweep,750.0,1852.382,20744.050,614.8,
10.000,1000.0,sweep,716.0,10873.007,20744.050,614.8,
11.000,1000.0,return,699.0,14276.573,20744.050,614.8,
12.000,1000.0,sweep,540.0,19163.663,20744.050,614.8,
13.000,1000.0,sweep,610.0,20737.058,20744.050,614.8,
14.000,1000.0,sweep,680.0,17166.855,20744.050,614.8,
15.000,1000.0,sweep,750.0,1852.382,20744.050,614.8,
16.000,1000.0,sweep,699.0,14276.573,20744.050,614.8,
17.000,1000.0,return,682.0,16908.035,20744.050,614.8,
