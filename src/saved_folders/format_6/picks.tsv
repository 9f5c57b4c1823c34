sample	draw	field	odds
7	1	441	121/31060
7	2	457	73/30939
7	3	412	5/30866
7	4	125	125/30861
7	5	223	95/30736
7	6	487	103/30641
7	7	319	127/30538
7	8	107	107/30411
7	9	503	119/30304
7	10	119	119/30185
7	11	359	103/30066
7	12	531	83/29963
7	13	181	117/29880
7	14	305	113/29763
7	15	547	99/29650
7	16	63	127/29551
7	17	55	119/29424
7	18	9	73/29305
7	19	109	109/29232
7	20	379	123/29123
7	21	51	115/29000
7	22	556	5/28885
7	23	587	75/28880
7	24	9223372036854775807	1000/28805
7	25	371	115/27805
7	26	23	87/27690
7	27	7	71/27603
7	28	343	87/27532
7	29	231	103/27445
7	30	293	101/27342
7	31	177	113/27241
7	32	567	119/27128
7	33	501	117/27009
7	34	593	81/26892
7	35	187	123/26811
7	36	191	127/26688
7	37	335	79/26561
7	38	131	67/26482
7	39	79	79/26415
7	40	491	107/26336
7	41	83	83/26229
7	42	215	87/26146
7	43	15	79/26059
7	44	157	93/25980
7	45	317	125/25887
7	46	159	95/25762
7	47	291	99/25667
7	48	589	77/25568
7	49	495	111/25491
7	50	383	127/25380
7	51	455	71/25253
7	52	445	125/25182
7	53	219	91/25057
7	54	517	69/24966
7	55	189	125/24897
7	56	255	127/24772
7	57	569	121/24645
7	58	113	113/24524
7	59	299	107/24411
7	60	123	123/24304
7	61	341	85/24181
7	62	275	83/24096
7	63	247	119/24013
7	64	363	107/23894
7	65	283	91/23787
7	66	155	91/23696
7	67	241	113/23605
7	68	337	81/23492
7	69	475	91/23411
7	70	195	67/23320
7	71	583	71/23253
7	72	134	10/23182
7	73	573	125/23172
7	74	427	107/23047
7	75	139	75/22940
7	76	331	75/22865
7	77	575	127/22790
7	78	591	79/22663
7	79	449	65/22584
7	80	555	107/22519
7	81	269	77/22412
7	82	595	83/22335
7	83	201	73/22252
7	84	373	117/22179
7	85	135	71/22062
7	86	461	77/21991
7	87	571	123/21914
7	88	57	121/21791
7	89	167	103/21670
7	90	27	91/21567
7	91	257	65/21476
7	92	519	71/21411
7	93	39	103/21340
7	94	25	89/21237
7	95	89	89/21148
7	96	35	99/21059
7	97	563	115/20960
7	98	323	67/20845
7	99	377	121/20778
7	100	145	81/20657
7	101	211	83/20576
7	102	339	83/20493
7	103	75	75/20410
7	104	281	89/20335
7	105	535	87/20246
7	106	381	125/20159
7	107	277	85/20034
7	108	407	87/19949
7	109	303	111/19862
7	110	185	121/19751
7	111	53	117/19630
7	112	295	103/19513
7	113	260	10/19410
7	114	537	89/19400
7	115	77	77/19311
7	116	313	121/19234
7	117	62	10/19113
7	118	413	93/19103
7	119	509	125/19010
7	120	429	109/18885
7	121	273	81/18776
7	122	401	81/18695
7	123	365	109/18614
7	124	542	10/18505
7	125	581	69/18495
7	126	477	93/18426
7	127	165	101/18333
7	128	243	115/18232
7	129	249	121/18117
7	130	425	105/17996
7	131	21	85/17891
7	132	321	65/17806
7	133	163	99/17741
7	134	483	99/17642
7	135	137	73/17543
7	136	551	103/17470
7	137	597	85/17367
7	138	539	91/17282
7	139	285	93/17191
7	140	99	99/17098
7	141	267	75/16999
7	142	395	75/16924
7	143	545	97/16849
7	144	32	10/16752
7	145	121	121/16742
7	146	183	119/16621
7	147	349	93/16502
7	148	315	123/16409
7	149	367	111/16286
7	150	325	69/16175
7	151	351	95/16106
7	152	221	93/16011
7	153	213	85/15918
7	154	435	115/15833
7	155	599	87/15718
7	156	143	79/15631
7	157	1	65/15552
7	158	357	101/15487
7	159	85	85/15386
7	160	577	65/15301
7	161	304	5/15236
7	162	149	85/15231
7	163	481	97/15146
7	164	329	73/15049
7	165	527	79/14976
7	166	217	89/14897
7	167	235	107/14808
7	168	17	81/14701
7	169	513	65/14620
7	170	68	10/14555
7	171	128	10/14545
7	172	439	119/14535
7	173	37	101/14416
7	174	207	79/14315
7	175	71	71/14236
7	176	409	89/14165
7	177	345	89/14076
3	1	700	4611686018427387904/4611686018427419264
3	2	700	4611686018427387904/4611686018427419264
9	1	27	91/4748
9	2	293	101/4720
9	3	119	119/4619
9	4	21	85/4657
9	5	81	81/4572
5	1	325	69/30995
5	2	303	111/30926
5	3	39	103/30815
