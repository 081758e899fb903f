time_s,light_w_m2,move,voltage_v,harvested_w,available_w,best_voltage_v,local_peak_v
0.000,1000.0,sweep,540.0,19163.663,20744.050,614.8,
1.000,1000.0,sweep,590.0,20505.316,20744.050,614.8,
2.000,1000.0,sweep,640.0,20311.784,20744.050,614.8,
3.000,1000.0,sweep,690.0,15766.502,20744.050,614.8,
4.000,1000.0,return,664.0,18868.394,20744.050,614.8,
5.000,1000.0,return,638.0,20380.806,20744.050,614.8,
6.000,1000.0,return,612.0,20742.710,20744.050,614.8,
7.000,1000.0,return,590.0,20505.316,20744.050,614.8,
8.000,1000.0,up,616.0,20741.417,20744.050,614.8,
9.000,1000.0,sweep,540.0,19163.663,20744.050,614.8,
10.000,1000.0,sweep,590.0,20505.316,20744.050,614.8,
11.000,1000.0,sweep,640.0,20311.784,20744.050,614.8,
12.000,1000.0,sweep,690.0,15766.502,20744.050,614.8,
13.000,1000.0,sweep,616.0,20741.417,20744.050,614.8,
14.000,1000.0,up,642.0,20235.682,20744.050,614.8,
15.000,1000.0,down,616.0,20741.417,20744.050,614.8,
16.000,1000.0,down,590.0,20505.316,20744.050,614.8,
