time_s,light_w_m2,move,voltage_v,harvested_w,available_w,best_voltage_v,local_peak_v,usable_w
0.000,1000.0,sweep,600.0,12000.000,20744.050,614.8,,14008.000
0.100,1000.0,sweep,690.0,13800.000,20744.050,614.8,,14008.000
0.200,1000.0,up,700.0,14000.000,20744.050,614.8,,14008.000
0.300,1000.0,up,710.0,12161.327,20744.050,614.8,,14008.000
0.400,1000.0,down,700.0,14000.000,20744.050,614.8,,14008.000
0.500,1000.0,down,690.0,13800.000,20744.050,614.8,,14008.000
0.600,1000.0,up,700.0,14000.000,20744.050,614.8,,14008.000
