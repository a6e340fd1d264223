x_mm,y_mm,z_mm,field_t
29.37,0.00,223.08,1.499936135
25.43,14.68,223.08,1.499937091
14.68,25.43,223.08,1.499938055
0.00,29.37,223.08,1.499939173
-14.68,25.43,223.08,1.499939108
-25.43,14.68,223.08,1.499939134
-29.37,0.00,223.08,1.499938115
-25.43,-14.68,223.08,1.499937321
-14.68,-25.43,223.08,1.499936144
0.00,-29.37,223.08,1.49993571
14.68,-25.43,223.08,1.499935195
25.43,-14.68,223.08,1.49993535
86.10,0.00,207.87,1.499933536
74.57,43.05,207.87,1.499936165
43.05,74.57,207.87,1.499939295
0.00,86.10,207.87,1.499942363
-43.05,74.57,207.87,1.499943697
-74.57,43.05,207.87,1.499943143
-86.10,0.00,207.87,1.499941301
-74.57,-43.05,207.87,1.499938189
-43.05,-74.57,207.87,1.499935125
0.00,-86.10,207.87,1.499932967
43.05,-74.57,207.87,1.499932351
74.57,-43.05,207.87,1.499932192
136.97,0.00,178.50,1.499932001
118.62,68.49,178.50,1.499934864
68.49,118.62,178.50,1.499940347
0.00,136.97,178.50,1.499945349
-68.49,118.62,178.50,1.499947757
-118.62,68.49,178.50,1.499947847
-136.97,0.00,178.50,1.499944653
-118.62,-68.49,178.50,1.499939175
-68.49,-118.62,178.50,1.499933502
0.00,-136.97,178.50,1.49993105
68.49,-118.62,178.50,1.499930794
118.62,-68.49,178.50,1.499930831
178.50,0.00,136.97,1.499929343
154.59,89.25,136.97,1.499933498
89.25,154.59,136.97,1.499940125
0.00,178.50,136.97,1.499947661
-89.25,154.59,136.97,1.499952101
-154.59,89.25,136.97,1.499952233
-178.50,0.00,136.97,1.499947801
-154.59,-89.25,136.97,1.499939763
-89.25,-154.59,136.97,1.499931936
0.00,-178.50,136.97,1.499931413
89.25,-154.59,136.97,1.499931613
154.59,-89.25,136.97,1.499929315
207.87,0.00,86.10,1.499927693
180.02,103.94,86.10,1.499934331
103.94,180.02,86.10,1.499942332
0.00,207.87,86.10,1.499950512
-103.94,180.02,86.10,1.499955353
-180.02,103.94,86.10,1.499955328
-207.87,0.00,86.10,1.499949995
-180.02,-103.94,86.10,1.49994098
-103.94,-180.02,86.10,1.499933484
0.00,-207.87,86.10,1.499935154
103.94,-180.02,86.10,1.499933991
180.02,-103.94,86.10,1.499927445
223.08,0.00,29.37,1.499929284
193.19,111.54,29.37,1.499939673
111.54,193.19,29.37,1.499946808
0.00,223.08,29.37,1.499953846
-111.54,193.19,29.37,1.499958339
-193.19,111.54,29.37,1.499956533
-223.08,0.00,29.37,1.499949739
-193.19,-111.54,29.37,1.499942578
-111.54,-193.19,29.37,1.499940346
0.00,-223.08,29.37,1.499943285
111.54,-193.19,29.37,1.49993868
193.19,-111.54,29.37,1.499927322
223.08,0.00,-29.37,1.499938132
193.19,111.54,-29.37,1.499947534
111.54,193.19,-29.37,1.499952919
0.00,223.08,-29.37,1.49995766
-111.54,193.19,-29.37,1.499960494
-193.19,111.54,-29.37,1.499957431
-223.08,0.00,-29.37,1.499948589
-193.19,-111.54,-29.37,1.499944684
-111.54,-193.19,-29.37,1.499950817
0.00,-223.08,-29.37,1.499953864
111.54,-193.19,-29.37,1.499947299
193.19,-111.54,-29.37,1.499936617
207.87,0.00,-86.10,1.49995139
180.02,103.94,-86.10,1.499955963
103.94,180.02,-86.10,1.499959148
0.00,207.87,-86.10,1.499961651
-103.94,180.02,-86.10,1.49996208
-180.02,103.94,-86.10,1.49995888
-207.87,0.00,-86.10,1.499950668
-180.02,-103.94,-86.10,1.499949266
-103.94,-180.02,-86.10,1.499958174
0.00,-207.87,-86.10,1.499961461
103.94,-180.02,-86.10,1.499957908
180.02,-103.94,-86.10,1.499951881
178.50,0.00,-136.97,1.49996269
154.59,89.25,-136.97,1.499963617
89.25,154.59,-136.97,1.499964191
0.00,178.50,-136.97,1.499964639
-89.25,154.59,-136.97,1.499964594
-154.59,89.25,-136.97,1.499961493
-178.50,0.00,-136.97,1.499956566
-154.59,-89.25,-136.97,1.49995692
-89.25,-154.59,-136.97,1.499963015
0.00,-178.50,-136.97,1.499966357
89.25,-154.59,-136.97,1.49996624
154.59,-89.25,-136.97,1.499964315
136.97,0.00,-178.50,1.499970186
118.62,68.49,-178.50,1.499968967
68.49,118.62,-178.50,1.499968277
0.00,136.97,-178.50,1.499967633
-68.49,118.62,-178.50,1.499966678
-118.62,68.49,-178.50,1.499965054
-136.97,0.00,-178.50,1.499963193
-118.62,-68.49,-178.50,1.499963826
-68.49,-118.62,-178.50,1.499966648
0.00,-136.97,-178.50,1.499969514
68.49,-118.62,-178.50,1.499970915
118.62,-68.49,-178.50,1.499970626
86.10,0.00,-207.87,1.499972717
74.57,43.05,-207.87,1.499971707
43.05,74.57,-207.87,1.499970952
0.00,86.10,-207.87,1.499970015
-43.05,74.57,-207.87,1.499969201
-74.57,43.05,-207.87,1.499968364
-86.10,0.00,-207.87,1.499967728
-74.57,-43.05,-207.87,1.49996837
-43.05,-74.57,-207.87,1.499969784
0.00,-86.10,-207.87,1.499971613
43.05,-74.57,-207.87,1.499972575
74.57,-43.05,-207.87,1.499973136
29.37,0.00,-223.08,1.499972718
25.43,14.68,-223.08,1.499972439
14.68,25.43,-223.08,1.499972215
0.00,29.37,-223.08,1.499971457
-14.68,25.43,-223.08,1.499971143
-25.43,14.68,-223.08,1.499970782
-29.37,0.00,-223.08,1.499970707
-25.43,-14.68,-223.08,1.499971039
-14.68,-25.43,-223.08,1.499971527
0.00,-29.37,-223.08,1.499972226
14.68,-25.43,-223.08,1.499972154
25.43,-14.68,-223.08,1.499973003
