time_s,light_w_m2,move,voltage_v,harvested_w,available_w,best_voltage_v,local_peak_v
0.000,620.1,sweep,300.0,2327.221,2342.106,304.2,
2.000,466.6,sweep,600.0,652.809,1122.996,361.8,
4.000,506.7,return,550.0,702.212,1137.285,364.5,
6.000,743.6,return,500.0,2076.679,2984.982,359.6,
8.000,965.2,return,450.0,3995.945,4591.594,556.7,
10.000,1000.0,return,400.0,3574.572,5186.012,614.8,
12.000,1000.0,return,350.0,3130.342,5186.012,614.8,
14.000,1000.0,return,300.0,2685.245,5186.012,614.8,
16.000,1000.0,up,350.0,3130.342,5186.012,614.8,
18.000,1000.0,up,400.0,3574.572,5186.012,614.8,
20.000,1000.0,up,450.0,4017.320,5186.012,614.8,
22.000,1000.0,up,500.0,4455.258,5186.012,614.8,
24.000,1000.0,up,550.0,4869.425,5186.012,614.8,
26.000,1000.0,up,600.0,5164.315,5186.012,614.8,
28.000,1000.0,up,650.0,4963.830,5186.012,614.8,
30.000,829.1,down,600.0,2316.919,3825.420,453.4,
32.000,535.0,up,650.0,0.000,2339.317,304.6,
34.000,293.4,down,600.0,0.000,400.959,300.0,
36.000,269.2,down,550.0,0.000,353.286,300.0,
38.000,296.1,down,500.0,0.000,680.521,300.0,
40.000,290.5,down,450.0,0.000,653.373,300.0,
42.000,249.7,down,400.0,0.000,167.043,322.7,
44.000,433.4,down,350.0,544.668,1253.605,300.0,
46.000,727.5,down,300.0,2668.890,3273.643,389.0,
