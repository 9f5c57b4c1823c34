weights	fields	total
0-0	100	0
4-7	100	500
8-15	100	1000
64-127	299	28495
512-1023	1	1000
