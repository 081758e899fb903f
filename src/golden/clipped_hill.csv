time_s,light_w_m2,move,voltage_v,harvested_w,available_w,best_voltage_v,local_peak_v,usable_w
0.000,876.8,sweep,100.0,893.205,1464.228,186.0,,1150.000
0.100,876.8,sweep,260.0,1150.000,1464.228,186.0,,1150.000
0.200,876.8,up,270.0,1150.000,1464.228,186.0,,1150.000
0.300,876.8,down,260.0,1150.000,1464.228,186.0,,1150.000
0.400,876.8,up,270.0,1150.000,1464.228,186.0,,1150.000
0.500,876.8,down,260.0,1150.000,1464.228,186.0,,1150.000
0.600,876.8,up,270.0,1150.000,1464.228,186.0,,1150.000
0.700,876.8,down,260.0,1150.000,1464.228,186.0,,1150.000
