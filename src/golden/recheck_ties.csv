time_s,light_w_m2,move,voltage_v,harvested_w,available_w,best_voltage_v,local_peak_v,usable_w
0.000,1000.0,sweep,400.0,14298.288,20744.050,614.8,,15000.000
1.000,1000.0,sweep,480.0,15000.000,20744.050,614.8,,15000.000
2.000,1000.0,sweep,560.0,15000.000,20744.050,614.8,,15000.000
3.000,1000.0,sweep,640.0,15000.000,20744.050,614.8,,15000.000
4.000,1000.0,return,570.0,15000.000,20744.050,614.8,,15000.000
5.000,1000.0,return,500.0,15000.000,20744.050,614.8,,15000.000
6.000,1000.0,return,480.0,15000.000,20744.050,614.8,,15000.000
7.000,1000.0,up,550.0,15000.000,20744.050,614.8,,15000.000
8.000,1000.0,sweep,400.0,14298.288,20744.050,614.8,,15000.000
9.000,1000.0,sweep,480.0,15000.000,20744.050,614.8,,15000.000
10.000,1000.0,sweep,560.0,15000.000,20744.050,614.8,,15000.000
11.000,1000.0,sweep,640.0,15000.000,20744.050,614.8,,15000.000
12.000,1000.0,sweep,550.0,15000.000,20744.050,614.8,,15000.000
13.000,1000.0,up,620.0,15000.000,20744.050,614.8,,15000.000
14.000,1000.0,down,550.0,15000.000,20744.050,614.8,,15000.000
