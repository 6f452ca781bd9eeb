Tag,Class,Sex,Age,Weight,Preg,Late,Dam
2452,cow,cow,2,1060,bred,,
621,calf,steer,0,580,,,2452
2449,cow,cow,2,1360,bred,,
2446,cow,cow,2,1100,bred,,
626,calf,steer,0,585,,,2446
2441,cow,cow,2,1110,bred,,
687,calf,steer,0,575,,,2441
2439,cow,cow,2,1090,open,x,
693,calf,steer,0,215,,x,2439
2434,cow,cow,2,1400,bred,,
673,calf,steer,0,595,,,2434
2433,cow,cow,2,1200,bred,x,
698,calf,heifer,0,280,,x,2433
2432,cow,cow,2,1260,bred,,
615,calf,steer,0,585,,,2432
2431,cow,cow,2,1210,bred,,
679,calf,heifer,0,485,,,2431
2430,cow,cow,2,1350,open,,
662,calf,heifer,0,475,,,2430
2429,cow,cow,2,1250,bred,,
685,calf,heifer,0,640,,,2429
2424,cow,cow,2,1270,bred,x,
692,calf,steer,0,305,,x,2424
2422,cow,cow,2,1040,open,,
686,calf,heifer,0,560,,,2422
2421,cow,cow,2,1120,bred,,
640,calf,heifer,0,535,,,2421
2420,cow,cow,2,1130,bred,,
664,calf,steer,0,575,,,2420
2419,cow,cow,2,1280,bred,,
675,calf,heifer,0,560,,,2419
2406,cow,cow,2,1330,bred,,
602,calf,steer,0,515,,,2406
2403,cow,cow,2,1160,bred,,
2402,cow,cow,2,1040,bred,,
671,calf,heifer,0,540,,,2402
2360,cow,cow,3,1070,bred,,
634,calf,steer,0,605,,,2360
2359,cow,cow,3,1170,bred,,
652,calf,steer,0,480,,,2359
2355,cow,cow,3,1420,bred,,
618,calf,heifer,0,580,,,2355
2353,cow,cow,3,1420,bred,,
603,calf,steer,0,485,,,2353
2352,cow,cow,3,1360,bred,,
620,calf,heifer,0,465,,,2352
2346,cow,cow,3,1290,bred,,
611,calf,steer,0,580,,,2346
2342,cow,cow,3,1080,bred,,
682,calf,steer,0,510,,,2342
2341,cow,cow,3,1190,bred,,
641,calf,steer,0,445,,,2341
2339,cow,cow,3,1060,bred,,
657,calf,steer,0,425,,,2339
2338,cow,cow,3,1230,bred,,
677,calf,heifer,0,495,,,2338
2336,cow,cow,3,1160,bred,x,
694,calf,heifer,0,280,,x,2336
2325,cow,cow,3,1340,bred,x,
697,calf,steer,0,225,,x,2325
2319,cow,cow,3,1350,bred,,
654,calf,heifer,0,625,,,2319
2317,cow,cow,3,1040,bred,,
678,calf,heifer,0,545,,,2317
2301,cow,cow,3,1270,bred,,
688,calf,heifer,0,490,,,2301
2254,cow,cow,4,1060,open,,
2244,cow,cow,4,1340,bred,,
672,calf,heifer,0,510,,,2244
2240,cow,cow,4,1160,bred,,
604,calf,steer,0,550,,,2240
2237,cow,cow,4,1160,open,,
683,calf,heifer,0,520,,,2237
2234,cow,cow,4,1350,bred,,
625,calf,steer,0,575,,,2234
2225,cow,cow,4,1110,bred,,
622,calf,steer,0,520,,,2225
2216,cow,cow,4,1070,bred,,
690,calf,steer,0,560,,,2216
2215,cow,cow,4,1190,bred,,
651,calf,steer,0,665,,,2215
2214,cow,cow,4,1040,open,,
601,calf,heifer,0,545,,,2214
2205,cow,cow,4,1090,open,,
2201,cow,cow,4,1420,bred,,
631,calf,steer,0,545,,,2201
2155,cow,cow,5,1410,bred,,
684,calf,heifer,0,480,,,2155
2149,cow,cow,5,1250,bred,,
642,calf,heifer,0,515,,,2149
2146,cow,cow,5,1290,bred,,
636,calf,heifer,0,560,,,2146
2143,cow,cow,5,1350,bred,,
606,calf,heifer,0,490,,,2143
2140,cow,cow,5,1150,bred,,
660,calf,steer,0,450,,,2140
2137,cow,cow,5,1120,bred,,
650,calf,steer,0,530,,,2137
2136,cow,cow,5,1330,bred,,
607,calf,steer,0,550,,,2136
2134,cow,cow,5,1150,bred,,
619,calf,steer,0,550,,,2134
2130,cow,cow,5,1380,bred,,
668,calf,steer,0,550,,,2130
2115,cow,cow,5,1110,open,,
624,calf,heifer,0,460,,,2115
2113,cow,cow,5,1120,?,,
608,calf,steer,0,600,,,2113
2102,cow,cow,5,1080,bred,,
612,calf,steer,0,550,,,2102
2054,cow,cow,6,1370,bred,,
645,calf,heifer,0,545,,,2054
2048,cow,cow,6,1060,open,x,
691,calf,heifer,0,230,,x,2048
2040,cow,cow,6,1280,bred,,
2038,cow,cow,6,1060,bred,,
613,calf,heifer,0,485,,,2038
2027,cow,cow,6,1070,bred,,
609,calf,steer,0,570,,,2027
2026,cow,cow,6,1320,bred,,
632,calf,heifer,0,560,,,2026
2021,cow,cow,6,1170,bred,,
669,calf,heifer,0,525,,,2021
2013,cow,cow,6,1370,bred,,
666,calf,heifer,0,520,,,2013
2009,cow,cow,6,1410,bred,,
676,calf,heifer,0,505,,,2009
2007,cow,cow,6,1290,bred,,
649,calf,steer,0,575,,,2007
2005,cow,cow,6,1340,bred,,
610,calf,steer,0,540,,,2005
2003,cow,cow,6,1130,bred,,
663,calf,heifer,0,510,,,2003
1946,cow,cow,7,1320,bred,x,
696,calf,steer,0,265,,x,1946
1945,cow,cow,7,1370,bred,,
670,calf,steer,0,550,,,1945
1940,cow,cow,7,1140,bred,,
647,calf,,0,525,,,1940
1937,cow,cow,7,1260,bred,,
637,calf,heifer,0,570,,,1937
1929,cow,cow,7,1350,bred,x,
695,calf,steer,0,240,,x,1929
1927,cow,cow,7,1390,bred,,
680,calf,steer,0,505,,,1927
1925,cow,cow,7,1410,bred,,
633,calf,heifer,0,530,,,1925
1921,cow,cow,7,1180,bred,,
667,calf,heifer,0,470,,,1921
1918,cow,cow,7,1140,open,,
661,calf,steer,0,515,,,1918
1913,cow,cow,7,1310,bred,,
656,calf,steer,0,605,,,1913
1911,cow,cow,7,1390,bred,,
617,calf,steer,0,585,,,1911
1905,cow,cow,7,1210,bred,,
623,calf,steer,0,570,,,1905
1903,cow,cow,7,1050,open,,
674,calf,steer,0,525,,,1903
1859,cow,cow,8,1250,bred,,
630,calf,steer,0,610,,,1859
1849,cow,cow,8,1160,bred,,
689,calf,heifer,0,550,,,1849
1822,cow,cow,8,1220,bred,,
665,calf,heifer,0,550,,,1822
1821,cow,cow,8,1320,,,
639,calf,steer,0,555,,,1821
1818,cow,cow,8,1250,bred,,
605,calf,steer,0,615,,,1818
1755,cow,cow,9,1060,bred,,
638,calf,steer,0,540,,,1755
1739,cow,cow,9,1050,bred,,
659,calf,steer,0,575,,,1739
1725,cow,cow,9,1180,bred,,
1712,cow,cow,9,1130,bred,,
627,calf,steer,0,660,,,1712
1656,cow,cow,10,1300,bred,,
628,calf,steer,0,560,,,1656
1654,cow,cow,10,1300,bred,,
681,calf,steer,0,575,,,1654
1648,cow,cow,10,1120,bred,,
644,calf,steer,0,530,,,1648
1631,cow,cow,10,1260,bred,,
616,calf,steer,0,620,,,1631
1621,cow,cow,10,1290,bred,,
635,calf,steer,0,585,,,1621
1605,cow,cow,10,1120,bred,,
648,calf,steer,0,520,,,1605
1549,cow,cow,11,1110,bred,,
629,calf,steer,0,605,,,1549
1502,cow,cow,11,1350,bred,,
646,calf,heifer,0,550,,,1502
1406,cow,cow,12,1270,bred,,
643,calf,heifer,0,580,,,1406
1357,cow,cow,13,1300,bred,,
614,calf,heifer,0,550,,,1357
1354,cow,cow,13,1090,bred,,
653,calf,steer,0,550,,,1354
1305,cow,cow,13,1320,bred,,
655,calf,heifer,0,530,,,1305
1302,cow,cow,13,1170,bred,,
658,calf,steer,0,680,,,1302
B7,bull,bull,6,2040,,,
B9,bull,bull,5,1950,,,
B12,bull,bull,3,1770,,,
B14,bull,bull,2,1680,,,
