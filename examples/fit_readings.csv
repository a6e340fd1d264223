x_mm,y_mm,z_mm,field_t
27.12,0.00,223.36,1.499877672
23.49,13.56,223.36,1.499879004
13.56,23.49,223.36,1.499880175
0.00,27.12,223.36,1.499880914
-13.56,23.49,223.36,1.499881118
-23.49,13.56,223.36,1.499880362
-27.12,0.00,223.36,1.499879685
-23.49,-13.56,223.36,1.499878561
-13.56,-23.49,223.36,1.499877211
0.00,-27.12,223.36,1.499876391
13.56,-23.49,223.36,1.499876189
23.49,-13.56,223.36,1.499876716
79.79,0.00,210.38,1.499878569
69.10,39.89,210.38,1.499883095
39.89,69.10,210.38,1.499886654
0.00,79.79,210.38,1.499887639
-39.89,69.10,210.38,1.499887087
-69.10,39.89,210.38,1.499885529
-79.79,0.00,210.38,1.499883798
-69.10,-39.89,210.38,1.499880908
-39.89,-69.10,210.38,1.499877038
0.00,-79.79,210.38,1.499873171
39.89,-69.10,210.38,1.499871789
69.10,-39.89,210.38,1.499874463
127.81,0.00,185.17,1.499881571
110.69,63.91,185.17,1.499889942
63.91,110.69,185.17,1.499898754
0.00,127.81,185.17,1.499901311
-63.91,110.69,185.17,1.499896223
-110.69,63.91,185.17,1.499890859
-127.81,0.00,185.17,1.499886436
-110.69,-63.91,185.17,1.499882976
-63.91,-110.69,185.17,1.499878856
0.00,-127.81,185.17,1.499871763
63.91,-110.69,185.17,1.4998686
110.69,-63.91,185.17,1.499874138
168.41,0.00,149.20,1.499878417
145.85,84.21,149.20,1.499893485
84.21,145.85,149.20,1.499912706
0.00,168.41,149.20,1.499921648
-84.21,145.85,149.20,1.499910948
-145.85,84.21,149.20,1.499893192
-168.41,0.00,149.20,1.499881109
-145.85,-84.21,149.20,1.499878389
-84.21,-145.85,149.20,1.49988301
0.00,-168.41,149.20,1.499874721
84.21,-145.85,149.20,1.499867454
145.85,-84.21,149.20,1.499873079
199.23,0.00,104.56,1.499859738
172.54,99.61,104.56,1.499880875
99.61,172.54,104.56,1.499903727
0.00,199.23,104.56,1.499932522
-99.61,172.54,104.56,1.499929385
-172.54,99.61,104.56,1.499889344
-199.23,0.00,104.56,1.499869341
-172.54,-99.61,104.56,1.499868167
-99.61,-172.54,104.56,1.499895637
0.00,-199.23,104.56,1.499889577
99.61,-172.54,104.56,1.499880045
172.54,-99.61,104.56,1.499872759
218.46,0.00,53.85,1.499845849
189.19,109.23,53.85,1.499870125
109.23,189.19,53.85,1.499871185
0.00,218.46,53.85,1.499906008
-109.23,189.19,53.85,1.499920323
-189.19,109.23,53.85,1.499886583
-218.46,0.00,53.85,1.499864512
-189.19,-109.23,53.85,1.499877693
-109.23,-189.19,53.85,1.499920805
0.00,-218.46,53.85,1.499924775
109.23,-189.19,53.85,1.499920575
189.19,-109.23,53.85,1.49988228
225.00,0.00,0.00,1.499864957
194.86,112.50,0.00,1.499890246
112.50,194.86,0.00,1.499866927
0.00,225.00,0.00,1.499853867
-112.50,194.86,0.00,1.499876011
-194.86,112.50,0.00,1.499905059
-225.00,0.00,0.00,1.499881278
-194.86,-112.50,0.00,1.499899816
-112.50,-194.86,0.00,1.499925048
0.00,-225.00,0.00,1.499950552
112.50,-194.86,0.00,1.499967516
194.86,-112.50,0.00,1.499895223
218.46,0.00,-53.85,1.499879722
189.19,109.23,-53.85,1.499867394
109.23,189.19,-53.85,1.499868021
0.00,218.46,-53.85,1.499865862
-109.23,189.19,-53.85,1.499876766
-189.19,109.23,-53.85,1.499913231
-218.46,0.00,-53.85,1.499915694
-189.19,-109.23,-53.85,1.499899695
-109.23,-189.19,-53.85,1.499891675
0.00,-218.46,-53.85,1.499944755
109.23,-189.19,-53.85,1.499980364
189.19,-109.23,-53.85,1.499918593
199.23,0.00,-104.56,1.499900014
172.54,99.61,-104.56,1.499879835
99.61,172.54,-104.56,1.499890813
0.00,199.23,-104.56,1.499896537
-99.61,172.54,-104.56,1.499897895
-172.54,99.61,-104.56,1.499909626
-199.23,0.00,-104.56,1.499920149
-172.54,-99.61,-104.56,1.499907049
-99.61,-172.54,-104.56,1.499899516
0.00,-199.23,-104.56,1.499936127
99.61,-172.54,-104.56,1.499953307
172.54,-99.61,-104.56,1.49993472
168.41,0.00,-149.20,1.49991565
145.85,84.21,-149.20,1.499903167
84.21,145.85,-149.20,1.499905699
0.00,168.41,-149.20,1.499905222
-84.21,145.85,-149.20,1.499905448
-145.85,84.21,-149.20,1.499908982
-168.41,0.00,-149.20,1.499913502
-145.85,-84.21,-149.20,1.499909684
-84.21,-145.85,-149.20,1.499910289
0.00,-168.41,-149.20,1.499924972
84.21,-145.85,-149.20,1.499930017
145.85,-84.21,-149.20,1.499930614
127.81,0.00,-185.17,1.499916257
110.69,63.91,-185.17,1.499908925
63.91,110.69,-185.17,1.499905915
0.00,127.81,-185.17,1.499904156
-63.91,110.69,-185.17,1.499904845
-110.69,63.91,-185.17,1.499907071
-127.81,0.00,-185.17,1.499908735
-110.69,-63.91,-185.17,1.499908076
-63.91,-110.69,-185.17,1.499909718
0.00,-127.81,-185.17,1.499915604
63.91,-110.69,-185.17,1.49991954
110.69,-63.91,-185.17,1.499921638
79.79,0.00,-210.38,1.499912591
69.10,39.89,-210.38,1.499908931
39.89,69.10,-210.38,1.499905935
0.00,79.79,-210.38,1.499904703
-39.89,69.10,-210.38,1.499904558
-69.10,39.89,-210.38,1.499905632
-79.79,0.00,-210.38,1.499906873
-69.10,-39.89,-210.38,1.499907764
-39.89,-69.10,-210.38,1.499909319
0.00,-79.79,-210.38,1.499911681
39.89,-69.10,-210.38,1.499913926
69.10,-39.89,-210.38,1.499914279
27.12,0.00,-223.36,1.499909236
23.49,13.56,-223.36,1.499908341
13.56,23.49,-223.36,1.499907532
0.00,27.12,-223.36,1.499907053
-13.56,23.49,-223.36,1.49990664
-23.49,13.56,-223.36,1.499906632
-27.12,0.00,-223.36,1.499907452
-23.49,-13.56,-223.36,1.499907808
-13.56,-23.49,-223.36,1.499908638
0.00,-27.12,-223.36,1.499909263
13.56,-23.49,-223.36,1.499910301
23.49,-13.56,-223.36,1.49990971
