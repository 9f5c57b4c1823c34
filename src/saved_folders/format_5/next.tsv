sample	draw	field	odds
8	1	5	69/30995
8	2	471	87/30926
8	3	303	111/30839
8	4	9223372036854775807	1000/30728
8	5	405	85/29728
8	6	103	103/29643
8	7	133	69/29540
8	8	241	113/29471
8	9	469	85/29358
8	10	307	115/29273
