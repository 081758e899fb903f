time_s,light_w_m2,move,voltage_v,harvested_w,available_w,best_voltage_v,local_peak_v
0.000,1000.0,sweep,510.0,18164.378,20744.050,614.8,
1.000,1000.0,sweep,560.0,19775.325,20744.050,614.8,
2.000,1000.0,sweep,610.0,20737.058,20744.050,614.8,
3.000,1000.0,sweep,660.0,19195.038,20744.050,614.8,
4.000,1000.0,sweep,710.0,12161.327,20744.050,614.8,
5.000,1000.0,return,660.0,19195.038,20744.050,614.8,
6.000,1000.0,return,610.0,20737.058,20744.050,614.8,
7.000,1000.0,up,660.0,19195.038,20744.050,614.8,
8.000,1000.0,down,610.0,20737.058,20744.050,614.8,
9.000,1000.0,sweep,510.0,18164.378,20744.050,614.8,
10.000,1000.0,sweep,560.0,19775.325,20744.050,614.8,
11.000,1000.0,sweep,660.0,19195.038,20744.050,614.8,
12.000,1000.0,sweep,710.0,12161.327,20744.050,614.8,
13.000,1000.0,sweep,610.0,20737.058,20744.050,614.8,
14.000,1000.0,up,660.0,19195.038,20744.050,614.8,
15.000,1000.0,down,610.0,20737.058,20744.050,614.8,
