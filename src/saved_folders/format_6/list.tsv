field	weight
2	10
3	67
4	5
5	69
6	0
7	71
8	10
9	73
10	5
11	75
12	0
13	77
14	10
15	79
16	5
17	81
18	0
19	83
20	10
21	85
22	5
23	87
24	0
25	89
26	10
27	91
28	5
29	93
30	0
31	95
32	10
33	97
34	5
35	99
36	0
37	101
38	10
39	103
40	5
41	105
42	0
43	107
44	10
45	109
46	5
47	111
48	0
49	113
50	10
51	115
52	5
53	117
54	0
55	119
56	10
57	121
58	5
59	123
60	0
61	125
62	10
63	127
64	5
65	65
66	0
67	67
68	10
69	69
70	5
71	71
72	0
73	73
74	10
75	75
76	5
77	77
78	0
79	79
80	10
81	81
82	5
83	83
84	0
85	85
86	10
87	87
88	5
89	89
90	0
91	91
92	10
93	93
94	5
95	95
96	0
97	97
98	10
99	99
100	5
101	101
102	0
103	103
104	10
105	105
106	5
107	107
108	0
109	109
110	10
111	111
112	5
113	113
114	0
115	115
116	10
117	117
118	5
119	119
120	0
121	121
122	10
123	123
124	5
125	125
126	0
127	127
128	10
129	65
130	5
131	67
132	0
133	69
134	10
135	71
136	5
137	73
138	0
139	75
140	10
141	77
142	5
143	79
144	0
145	81
146	10
147	83
148	5
149	85
150	0
151	87
152	10
153	89
154	5
155	91
156	0
157	93
158	10
159	95
160	5
161	97
162	0
163	99
164	10
165	101
166	5
167	103
168	0
169	105
170	10
171	107
172	5
173	109
174	0
175	111
176	10
177	113
178	5
179	115
180	0
181	117
182	10
183	119
184	5
185	121
186	0
187	123
188	10
189	125
190	5
191	127
192	0
193	65
194	10
195	67
196	5
197	69
198	0
199	71
200	10
201	73
202	5
203	75
204	0
205	77
206	10
207	79
208	5
209	81
210	0
211	83
212	10
213	85
214	5
215	87
216	0
217	89
218	10
219	91
220	5
221	93
222	0
223	95
224	10
225	97
226	5
227	99
228	0
229	101
230	10
231	103
232	5
233	105
234	0
235	107
236	10
237	109
238	5
239	111
240	0
241	113
242	10
243	115
244	5
245	117
246	0
247	119
248	10
249	121
250	5
251	123
252	0
253	125
254	10
255	127
256	5
257	65
258	0
259	67
260	10
261	69
262	5
263	71
264	0
265	73
266	10
267	75
268	5
269	77
270	0
271	79
272	10
273	81
274	5
275	83
276	0
277	85
278	10
279	87
280	5
281	89
282	0
283	91
284	10
285	93
286	5
287	95
288	0
289	97
290	10
291	99
292	5
293	101
294	0
295	103
296	10
297	105
298	5
299	107
300	0
301	109
302	10
303	111
304	5
305	113
306	0
307	115
308	10
309	117
310	5
311	119
312	0
313	121
314	10
315	123
316	5
317	125
318	0
319	127
320	10
321	65
322	5
323	67
324	0
325	69
326	10
327	71
328	5
329	73
330	0
331	75
332	10
333	77
334	5
335	79
336	0
337	81
338	10
339	83
340	5
341	85
342	0
343	87
344	10
345	89
346	5
347	91
348	0
349	93
350	10
351	95
352	5
353	97
354	0
355	99
356	10
357	101
358	5
359	103
360	0
361	105
362	10
363	107
364	5
365	109
366	0
367	111
368	10
369	113
370	5
371	115
372	0
373	117
374	10
375	119
376	5
377	121
378	0
379	123
380	10
381	125
382	5
383	127
384	0
385	65
386	10
387	67
388	5
389	69
390	0
391	71
392	10
393	73
394	5
395	75
396	0
397	77
398	10
399	79
400	5
401	81
402	0
403	83
404	10
405	85
406	5
407	87
408	0
409	89
410	10
411	91
412	5
413	93
414	0
415	95
416	10
417	97
418	5
419	99
420	0
421	101
422	10
423	103
424	5
425	105
426	0
427	107
428	10
429	109
430	5
431	111
432	0
433	113
434	10
435	115
436	5
437	117
438	0
439	119
440	10
441	121
442	5
443	123
444	0
445	125
446	10
447	127
448	5
449	65
450	0
451	67
452	10
453	69
454	5
455	71
456	0
457	73
458	10
459	75
460	5
461	77
462	0
463	79
464	10
465	81
466	5
467	83
468	0
469	85
470	10
471	87
472	5
473	89
474	0
475	91
476	10
477	93
478	5
479	95
480	0
481	97
482	10
483	99
484	5
485	101
486	0
487	103
488	10
489	105
490	5
491	107
492	0
493	109
494	10
495	111
496	5
497	113
498	0
499	115
500	10
501	117
502	5
503	119
504	0
505	121
506	10
507	123
508	5
509	125
510	0
511	127
512	10
513	65
514	5
515	67
516	0
517	69
518	10
519	71
520	5
521	73
522	0
523	75
524	10
525	77
526	5
527	79
528	0
529	81
530	10
531	83
532	5
533	85
534	0
535	87
536	10
537	89
538	5
539	91
540	0
541	93
542	10
543	95
544	5
545	97
546	0
547	99
548	10
549	101
550	5
551	103
552	0
553	105
554	10
555	107
556	5
557	109
558	0
559	111
560	10
561	113
562	5
563	115
564	0
565	117
566	10
567	119
568	5
569	121
570	0
571	123
572	10
573	125
574	5
575	127
576	0
577	65
578	10
579	67
580	5
581	69
582	0
583	71
584	10
585	73
586	5
587	75
588	0
589	77
590	10
591	79
592	5
593	81
594	0
595	83
596	10
597	85
598	5
599	87
600	0
9223372036854775807	1000
