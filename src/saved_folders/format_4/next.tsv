sample	draw	field	odds
8	1	47	111/30995
8	2	15	79/30884
8	3	44	10/30805
8	4	427	107/30795
8	5	85	85/30688
8	6	5	69/30603
8	7	465	81/30534
8	8	299	107/30453
8	9	9223372036854775807	1000/30346
8	10	399	79/29346
