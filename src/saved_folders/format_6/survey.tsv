sample	draw	field	odds	district
9	1	27	91/4748	0
9	2	293	101/4720	2000
9	3	119	119/4619	2000
9	4	21	85/4657	0
9	5	81	81/4572	0
