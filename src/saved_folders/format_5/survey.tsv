sample	draw	field	odds	district
9	1	27	91/4748	0
9	2	249	121/4657	0
9	3	219	91/4536	0
9	4	23	87/4720	2000
9	5	11	75/4633	2000
