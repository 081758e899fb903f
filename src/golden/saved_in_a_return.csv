time_s,light_w_m2,move,voltage_v,harvested_w,available_w,best_voltage_v,local_peak_v
0.000,1000.0,sweep,560.0,19775.325,20744.050,614.8,
1.000,1000.0,sweep,620.0,20723.484,20744.050,614.8,
2.000,1000.0,sweep,680.0,17166.855,20744.050,614.8,
3.000,1000.0,sweep,740.0,4797.093,20744.050,614.8,
4.000,1000.0,return,710.0,12161.327,20744.050,614.8,
5.000,1000.0,return,680.0,17166.855,20744.050,614.8,
6.000,1000.0,sweep,560.0,19775.325,20744.050,614.8,
7.000,1000.0,sweep,620.0,20723.484,20744.050,614.8,
8.000,1000.0,sweep,740.0,4797.093,20744.050,614.8,
9.000,1000.0,sweep,680.0,17166.855,20744.050,614.8,
10.000,1000.0,return,650.0,19855.319,20744.050,614.8,
11.000,1000.0,return,620.0,20723.484,20744.050,614.8,
12.000,1000.0,sweep,560.0,19775.325,20744.050,614.8,
