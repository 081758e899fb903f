time_s,light_w_m2,move,voltage_v,harvested_w,available_w,best_voltage_v,local_peak_v
0.000,776.6,sweep,63.0,563.479,1237.244,150.4,
0.100,776.6,sweep,163.0,1100.774,1237.244,150.4,
0.200,776.6,up,164.0,1101.207,1237.244,150.4,
0.300,776.6,down,154.0,1227.747,1237.244,150.4,
0.400,776.6,down,144.0,1212.375,1237.244,150.4,
0.500,776.6,up,154.0,1227.747,1237.244,150.4,
0.600,776.6,up,164.0,1101.207,1237.244,150.4,
0.700,776.6,down,154.0,1227.747,1237.244,150.4,
