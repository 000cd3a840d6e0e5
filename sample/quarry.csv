block,stone,slab,length,height,veins,trim,flaws
CA-114,Calacatta Oro,1,3000,1800,horizontal,30,2530 870 40 930; 970 1550 180 110; 950 30 230 150
CA-114,Calacatta Oro,2,3000,1800,horizontal,30,2460 900 40 900
CA-114,Calacatta Oro,3,3000,1800,horizontal,30,2390 930 40 870
CA-114,Calacatta Oro,4,3000,1800,horizontal,30,2320 960 40 840; 800 1660 180 130; 180 610 60 30
CA-114,Calacatta Oro,5,3000,1800,horizontal,30,2250 990 40 810; 1000 590 180 120
CA-114,Calacatta Oro,6,3000,1800,horizontal,30,2180 1020 40 780; 430 1530 40 130; 1300 580 60 140
CA-131,Calacatta Oro,1,2700,1650,vertical,30,2035 570 40 1080
CA-131,Calacatta Oro,2,2700,1650,vertical,30,1965 600 40 1050; 1970 20 70 70; 2400 120 100 30
CA-131,Calacatta Oro,3,2700,1650,vertical,30,1895 630 40 1020; 860 20 250 70
CA-131,Calacatta Oro,4,2700,1650,vertical,30,1825 660 40 990; 1260 220 70 50; 1240 1430 180 150
ST-207,Statuario,3,3200,1900,horizontal,40,2720 753 40 1147; 1960 30 170 130
ST-207,Statuario,4,3200,1900,horizontal,40,2650 783 40 1117
ST-207,Statuario,5,3200,1900,horizontal,40,2580 813 40 1087; 100 1750 220 70
ST-207,Statuario,7,3200,1900,horizontal,40,2510 843 40 1057
ST-207,Statuario,8,3200,1900,horizontal,40,2440 873 40 1027
ST-207,Statuario,9,3200,1900,horizontal,40,2370 903 40 997; 1320 1560 100 100
ST-212,Statuario,1,2900,1750,horizontal,40,2415 603 40 1147
ST-212,Statuario,3,2900,1750,horizontal,40,2345 633 40 1117
ST-212,Statuario,5,2900,1750,horizontal,40,2275 663 40 1087; 1240 1530 220 130
AR-058,Arabescato,1,3100,1950,diagonal,30,2715 940 40 1010; 690 120 220 100
AR-058,Arabescato,2,3100,1950,diagonal,30,2645 970 40 980; 1270 1600 110 120
AR-058,Arabescato,3,3100,1950,diagonal,30,2575 1000 40 950; 2470 190 250 90
AR-058,Arabescato,4,3100,1950,diagonal,30,2505 1030 40 920
NM-340,Nero Marquina,11,2600,1500,horizontal,25,2010 510 40 990; 1800 1230 110 140
NM-340,Nero Marquina,12,2600,1500,horizontal,25,1940 540 40 960; 440 230 130 110; 1670 190 190 110
NM-340,Nero Marquina,13,2600,1500,horizontal,25,1870 570 40 930; 1370 130 40 40
NM-340,Nero Marquina,14,2600,1500,horizontal,25,1800 600 40 900
VA-019,Verde Alpi,1,2200,1400,undirected,25,1700 556 40 844; 330 920 200 120
VA-019,Verde Alpi,2,2200,1400,undirected,25,1630 586 40 814; 1760 1040 250 140
VA-019,Verde Alpi,3,2200,1400,undirected,25,1560 616 40 784
PA-402,Paonazzo,1,3050,2000,vertical,35,2297 966 40 1034; 100 1620 130 30
PA-402,Paonazzo,2,3050,2000,vertical,35,2227 996 40 1004
PA-402,Paonazzo,3,3050,2000,vertical,35,2157 1026 40 974; 370 1150 140 50
PA-402,Paonazzo,4,3050,2000,vertical,35,2087 1056 40 944
