voltage_v,power_w,string_1_a,string_2_a
427.4,6033.736,5.9188,8.1985
427.5,6031.983,5.9132,8.1967
427.6,6030.228,5.9076,8.1949
427.7,6028.471,5.9020,8.1931
427.8,6026.666,5.8964,8.1912
