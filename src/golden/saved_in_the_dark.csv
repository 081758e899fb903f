time_s,light_w_m2,move,voltage_v,harvested_w,available_w,best_voltage_v,local_peak_v
0.000,0.0,sweep,300.0,0.000,0.000,300.0,
1.000,0.0,sweep,400.0,0.000,0.000,300.0,
2.000,0.0,sweep,500.0,0.000,0.000,300.0,
3.000,0.0,sweep,600.0,0.000,0.000,300.0,
4.000,0.0,return,550.0,0.000,0.000,300.0,
5.000,0.0,return,500.0,0.000,0.000,300.0,
6.000,0.0,sweep,300.0,0.000,0.000,300.0,
7.000,0.0,sweep,400.0,0.000,0.000,300.0,
8.000,0.0,sweep,600.0,0.000,0.000,300.0,
9.000,0.0,sweep,500.0,0.000,0.000,300.0,
10.000,0.0,down,450.0,0.000,0.000,300.0,
11.000,0.0,down,400.0,0.000,0.000,300.0,
