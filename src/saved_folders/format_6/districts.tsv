district	fields	eligible	total
0	50	50	4748
1000	49	49	4647
2000	50	50	4720
none	451	351	16880
