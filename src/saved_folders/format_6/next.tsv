sample	draw	field	odds
8	1	589	77/30995
8	2	311	119/30918
8	3	255	127/30799
8	4	267	75/30672
8	5	247	119/30597
8	6	317	125/30478
8	7	441	121/30353
8	8	423	103/30232
8	9	9223372036854775807	1000/30129
8	10	189	125/29129
