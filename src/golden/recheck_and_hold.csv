time_s,light_w_m2,move,voltage_v,harvested_w,available_w,best_voltage_v,local_peak_v
0.000,1000.0,sweep,600.0,10328.665,10328.665,600.0,
0.001,1000.0,hold,600.0,10328.665,10328.665,600.0,
0.002,1000.0,hold,600.0,10328.665,10328.665,600.0,
0.003,1000.0,sweep,600.0,10328.665,10328.665,600.0,
0.004,1000.0,hold,600.0,10328.665,10328.665,600.0,
0.005,1000.0,hold,600.0,10328.665,10328.665,600.0,
0.006,1000.0,sweep,600.0,10328.665,10328.665,600.0,
