6
16
104
188
219
4181
4358
4932
4974
5033
5404
6082
6379
6381
6719
6832
6847
6865
7111
7156
8487
9122
9132
9399
9423
10046
10050
10183
10525
10628
11099
11635
11639
12073
12116
12474
12654
12938
13062
13092
13118
14017
14324
14464
14465
14477
14778
14796
15131
15799
15891
15906
16117
16484
16488
16702
16751
16852
16939
17051
17434
17544
17858
19343
19530
19613
19998
20287
20393
20439
20607
20801
20952
21021
21550
21821
22210
22762
22853
23060
23259
23952
24524
24689
24769
24883
25505
25626
25833
25887
26099
26567
26577
26838
27051
27063
27157
27272
27360
27769
27915
28705
29478
29632
29643
29653
29686
29707
30085
30301
30417
30448
31107
31406
31704
32476
32676
32798
32880
32916
33353
33706
34316
34614
35169
35630
35714
35843
35878
36541
36686
36711
36882
38291
38932
39001
39016
39305
39602
39779
39830
40048
40072
40119
40582
40704
41042
41152
41505
42239
42400
42604
42650
42697
43266
43532
44190
44453
44549
44558
44813
44847
44888
44978
46214
47629
47954
48449
48958
49094
49330
49430
49900
49972
50418
50621
50763
51096
51186
51449
51474
51739
52188
52274
52564
52721
52954
53324
53496
53516
53525
53565
53879
54017
54142
54200
54366
54409
55573
55754
56032
56037
56147
56378
56693
57063
57232
57571
57723
57995
58137
58503
58557
58636
59390
60648
61165
61190
61475
61827
61935
61939
62114
62296
62666
62717
62819
62841
63128
63303
63354
63369
64203
64778
64801
64966
65381
65525
65757
66340
66355
66372
66504
66563
66930
67346
67385
67817
67842
67845
68783
68823
68856
68876
69378
69394
69651
72793
72838
73419
74169
74269
74346
74423
74467
74471
74938
75196
75349
75443
75689
75929
76055
76132
76180
76760
76870
76908
77262
77329
77392
77632
77962
79007
79599
79694
79926
80285
80451
80533
80787
80989
81321
81434
81860
81870
82176
82410
83400
84207
84230
84382
84801
84910
85116
85771
86349
86763
86791
87258
87607
88044
88596
88669
88752
88884
88950
89643
89688
89864
90118
90171
90735
90898
91671
91788
91802
92485
92802
93026
93074
93079
93222
93476
93609
94159
94360
95150
95236
95338
95962
97002
97103
97227
97545
98476
98613
98791
98857
98915
99011
99570
100845
100945
101118
101230
101303
101460
102012
102069
102551
102657
102824
103391
103496
104074
104131
104225
104431
105030
105356
105552
105733
105899
105959
107164
107326
107381
108044
108261
108469
109153
109252
109389
109611
110506
110586
111583
111894
112226
112636
113032
113303
113363
113543
114683
114694
114847
115190
115300
115982
116065
116344
116758
118053
118282
118797
119361
119370
120628
121136
121261
121342
121756
121837
121918
121932
122291
122414
122833
122923
122973
123411
123514
123729
124598
124773
124812
124957
125078
126589
126604
126745
127022
127077
127955
128664
128681
128836
128857
128932
129111
129481
129773
129864
131152
132931
133739
133753
134582
134588
134685
134709
135530
135658
136472
136999
137702
137781
138059
138418
138911
139261
139419
139421
139606
139635
139900
140614
141140
141387
141532
141557
141623
141818
142135
142179
142818
143022
143093
143227
143544
143992
145056
145904
146115
146210
146787
146825
147328
148166
148382
148504
148835
148941
149308
149595
150557
150778
152810
152968
153211
153247
153633
153749
154293
154302
154572
154735
154900
155600
155722
156174
156277
157636
158332
160144
160193
160451
160528
160670
160796
160836
160891
161612
161791
161846
162715
162900
163360
163478
164073
164580
165203
165313
165626
165843
166327
166634
167115
167517
167647
167852
167894
168429
168976
169109
169609
170305
170426
171522
171747
173153
173429
173479
174056
174238
174361
174389
174474
174585
174598
174619
175580
175916
175948
176708
177516
177846
177986
178625
178668
178696
179993
180032
180428
180748
180829
180895
180932
181277
181377
182507
183043
183194
183798
183903
183964
184031
184244
184742
185015
185063
185314
185339
185667
185815
185817
185900
185923
186047
186129
186372
186527
186749
186811
186871
187020
187118
187832
187885
188495
188633
188870
188875
189508
189794
190259
190638
192836
193534
193560
193808
194749
195770
196185
196477
196584
197044
197094
197403
197849
198085
199415
199827
200609
200654
201166
201364
201968
201998
202692
202778
203019
203227
203510
204175
204413
204710
205407
205910
206765
206768
207223
208195
208276
209010
209600
209765
210649
211229
211357
211719
212338
212470
212719
213454
213496
214982
215170
215279
216159
217628
217801
217823
217885
219103
219541
220069
220116
221350
221552
221880
222146
222304
222982
223452
223526
223781
224172
224274
224981
225090
225149
225170
225341
225443
225547
225601
226150
226211
230096
230293
230758
230877
230882
231130
231458
231469
231760
231947
232246
232416
232829
234802
234915
235171
235213
235328
235350
235669
235758
235778
236003
236273
236379
236537
236538
236845
237146
237878
238213
238511
239135
239789
240415
240621
241385
242225
243227
243394
243522
244792
246301
246772
247073
247764
249257
249652
249669
250221
250776
251063
251990
252431
252632
252930
253977
255106
255418
255468
256047
256772
257169
259228
259589
259766
259975
260026
260029
261042
261791
263699
263786
263937
264854
264898
265697
265962
265987
266390
267700
269277
269435
271400
272351
272435
272496
272518
273355
275172
275234
275953
276669
276684
276912
278250
278417
278787
279059
279202
280220
280977
283571
283912
284168
285213
285486
285995
286307
286354
287988
288924
289020
289603
290754
291385
291510
291637
292082
293578
293652
294092
294128
294335
295002
295404
295655
295819
296115
297994
298038
298377
298828
299305
299445
299784
300287
300300
300363
300744
302104
302618
303216
304438
304668
304871
305241
305257
305333
305768
306165
306302
306766
307255
307316
307603
307977
308261
309015
309131
309422
310447
310902
311302
311874
312429
312609
313444
313766
313891
313915
314719
315911
315992
316372
317105
318290
318682
319144
320434
320607
321720
322217
322461
323789
323912
323989
324156
324315
324950
325262
325391
325527
325640
326109
326432
326687
327784
328170
328911
329207
329496
330449
330533
331207
331286
331659
333129
333864
334070
336457
336846
339309
339917
340634
341331
341697
341718
341781
342102
342241
342301
342309
342641
343424
343993
345272
345759
348837
349515
351090
351203
351878
352517
352570
353709
353944
353992
354482
354499
355040
355266
356974
357200
357339
357379
357464
357555
357567
359684
360562
360955
364322
365353
366162
366454
366498
366705
367785
367808
368625
369238
369436
370127
370205
370331
371409
372709
373025
373512
373788
374115
374325
374722
375694
378288
379269
379335
379458
379758
379850
380009
380037
380548
380588
380589
380640
381262
381803
381937
382164
383337
383817
384232
385947
386942
387571
388558
