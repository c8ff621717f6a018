{
 "local": {
  "best/1": "{\"season\":1,\"antlers\":218808557,\"easing\":15,\"escape\":[0,0,0,-18,-33,-41,-19,-29,-46,-19,-26,-48,-21,-23,-50,-22,-20,-54,-23,-16,-57,-24,-13,-59,-24,-10,-62,-25,-7,-64,-26,-5,-67,-27,-3,-68,-27,-1,-69,-28,0,-71,-28,1,-71,-29,3,-73,-30,5,-75,-29,6,-75,-30,5,-75,-29,6,-75,-30,7,-75,-29,7,-75,-29,7,-75,-29,7,-75,-29,8,-75,-29,9,-75,-29,8,-75,-29,10,-75,-28,9,-75,-29,10,-75,-28,10,-75,-28,11,-75,-28,11,-75,-28,11,-75,-28,12,-75,-27,12,-75,-28,12,-75,-27,13,-75,-27,13,-75,-27,14,-75,-27,14,-75,-26,14,-75,-27,14,-75,-26,15,-75,-26,15,-75,-26,16,-75,-25,16,-75,-26,16,-75,-25,17,-75,-25,17,-75,-24,17,-75,-25,17,-75,-24,18,-75,-24,18,-75,-24,19,-75,-23,19,-75,-24,19,-75,-23,19,-75,-22,20,-75,-23,20,-75,-22,20,-75,-22,21,-75,-22,21,-75,-21,21,-75,-21,21,-75,-21,22,-75,-21,22,-75,-20,22,-75,-20,23,-75,-20,22,-75,-19,23,-75,-19,24,-75,-19,23,-75,-19,24,-75,-18,24,-75,-18,24,-75,-17,25,-75,-17,24,-75,-17,25,-75,-17,25,-75,-16,26,-75,-16,25,-75,-16,26,-75,-15,26,-75,-15,26,-75,-14,27,-75,-14,26,-75,-14,27,-75,-14,27,-75,-13,27,-75,-13,27,-75,-12,28,-75,-12,27,-75,-12,28,-75,-11,28,-75,-11,28,-75,-11,28,-75,-10,28,-75,-10,29,-75,-9,28,-75,-10,29,-75,-8,29,-75,-9,29,-75,-8,29,-75,-7,29,-75,-7,29,-75,-7,29,-75,-7,30,-75,-6,29,-75,-5,30,-75,-6,29,-75,-5,30,-75,-4,30,-75,-4,30,-75,-4,30,-75,-7,33,-71,-9,34,-68,-11,35,-65,-14,36,-60,-17,38,-56,-21,39,-51,-23,41,-46,-26,42,-42,-28,42,-38,-29,43,-36,-30,43,-34,-29,42,-33],\"is_hinted\":false,\"trail\":[0,0,0,-18,-33,-41,-19,-29,-46,-19,-26,-48,-21,-23,-50,-22,-20,-54,-23,-16,-57,-24,-13,-59,-24,-10,-62,-25,-7,-64,-26,-5,-67,-27,-3,-68,-27,-1,-69,-28,0,-69,-28,1,-69,-29,3,-69,0,0,-8,-30,5,-69,-29,6,-69,0,0,-12,-30,5,-69,-29,6,-69,0,0,-12,-30,7,-69,-29,7,-69,0,0,-12,-29,7,-69,-29,7,-69,0,0,-12,-29,8,-69,-29,9,-69,0,0,-12,-29,8,-69,-29,10,-69,0,0,-12,-28,9,-69,-29,10,-69,0,0,-12,-28,10,-69,-28,11,-69,0,0,-12,-28,11,-69,-28,11,-69,0,0,-12,-28,12,-69,-27,12,-69,0,0,-12,-28,12,-69,-27,13,-69,0,0,-12,-27,13,-69,-27,14,-69,0,0,-12,-27,14,-69,-26,14,-69,0,0,-12,-27,14,-69,-26,15,-69,0,0,-12,-26,15,-69,-26,16,-69,0,0,-12,-25,16,-69,-26,16,-69,0,0,-12,-25,17,-69,-25,17,-69,0,0,-12,-24,17,-69,-25,17,-69,0,0,-12,-24,18,-69,-24,18,-69,0,0,-12,-24,19,-69,-23,19,-69,0,0,-12,-24,19,-69,-23,19,-69,0,0,-12,-22,20,-69,-23,20,-69,0,0,-12,-22,20,-69,-22,21,-69,0,0,-12,-22,21,-69,-21,21,-69,0,0,-12,-21,21,-69,-21,22,-69,0,0,-12,-21,22,-69,-20,22,-69,0,0,-12,-20,23,-69,-20,22,-69,0,0,-12,-19,23,-69,-19,24,-69,0,0,-12,-19,23,-69,-19,24,-69,0,0,-12,-18,24,-69,-18,24,-69,0,0,-12,-17,25,-69,-17,24,-69,0,0,-12,-17,25,-69,-17,25,-69,0,0,-12,-16,26,-69,-16,25,-69,0,0,-12,-16,26,-69,-15,26,-69,0,0,-12,-15,26,-69,-14,27,-69,0,0,-12,-14,26,-69,-14,27,-69,0,0,-12,-14,27,-69,-13,27,-69,0,0,-12,-13,27,-69,-12,28,-69,0,0,-12,-12,27,-69,-12,28,-69,0,0,-12,-11,28,-69,-11,28,-69,0,0,-12,-11,28,-69,-10,28,-69,0,0,-12,-10,29,-69,-9,28,-69,0,0,-12,-10,29,-69,-8,29,-69,0,0,-12,-9,29,-69,-8,29,-69,0,0,-12,-7,29,-69,-7,29,-69,0,0,-12,-7,29,-69,-7,30,-69,0,0,-12,-6,29,-69,-5,30,-69,0,0,-12,-6,29,-69,-5,30,-69,0,0,-12,-4,30,-69,-4,30,-69,0,0,-12,-4,30,-69,-7,33,-69,0,0,-8,-9,34,-68,-11,35,-65,-14,36,-60,-17,38,-56,-21,39,-51,-23,41,-46,-26,42,-42,-28,42,-38,-29,43,-36,-30,43,-34,-29,42,-33,-76,0,0,-77,0,0,-76,0,0,-77,0,0,-76,0,0,-77,0,0,-76,0,0,-77,0,0,-76,0,0,-77,0,0,-76,0,0,-77,0,0,-76,0,0,-77,0,0,-76,0,0,-77,0,0,-76,0,0],\"abandoned\":[]}",
  "antlers": "{\"draft\":{\"season\":2,\"loose\":{\"tines\":[{\"season\":1,\"limbs\":[{\"base\":{\"x\":-1150,\"y\":2350,\"radius\":150},\"tip\":{\"x\":-1355,\"y\":2198,\"radius\":150}},{\"base\":{\"x\":-1355,\"y\":2198,\"radius\":150},\"tip\":{\"x\":-1549,\"y\":2033,\"radius\":149}},{\"base\":{\"x\":-1549,\"y\":2033,\"radius\":149},\"tip\":{\"x\":-1739,\"y\":1862,\"radius\":148}},{\"base\":{\"x\":-1739,\"y\":1862,\"radius\":148},\"tip\":{\"x\":-1928,\"y\":1691,\"radius\":147}},{\"base\":{\"x\":-1928,\"y\":1691,\"radius\":147},\"tip\":{\"x\":-2114,\"y\":1517,\"radius\":145}},{\"base\":{\"x\":-2114,\"y\":1517,\"radius\":145},\"tip\":{\"x\":-2295,\"y\":1336,\"radius\":143}},{\"base\":{\"x\":-2295,\"y\":1336,\"radius\":143},\"tip\":{\"x\":-2461,\"y\":1143,\"radius\":140}},{\"base\":{\"x\":-2461,\"y\":1143,\"radius\":140},\"tip\":{\"x\":-2605,\"y\":932,\"radius\":137}},{\"base\":{\"x\":-2605,\"y\":932,\"radius\":137},\"tip\":{\"x\":-2722,\"y\":705,\"radius\":134}},{\"base\":{\"x\":-2722,\"y\":705,\"radius\":134},\"tip\":{\"x\":-2813,\"y\":467,\"radius\":130}},{\"base\":{\"x\":-2813,\"y\":467,\"radius\":130},\"tip\":{\"x\":-2884,\"y\":222,\"radius\":126}},{\"base\":{\"x\":-2884,\"y\":222,\"radius\":126},\"tip\":{\"x\":-2945,\"y\":-25,\"radius\":122}},{\"base\":{\"x\":-2945,\"y\":-25,\"radius\":122},\"tip\":{\"x\":-3003,\"y\":-274,\"radius\":117}},{\"base\":{\"x\":-3003,\"y\":-274,\"radius\":117},\"tip\":{\"x\":-3060,\"y\":-523,\"radius\":111}},{\"base\":{\"x\":-3060,\"y\":-523,\"radius\":111},\"tip\":{\"x\":-3110,\"y\":-773,\"radius\":106}},{\"base\":{\"x\":-3110,\"y\":-773,\"radius\":106},\"tip\":{\"x\":-3146,\"y\":-1025,\"radius\":100}},{\"base\":{\"x\":-3146,\"y\":-1025,\"radius\":100},\"tip\":{\"x\":-3156,\"y\":-1280,\"radius\":93}},{\"base\":{\"x\":-3156,\"y\":-1280,\"radius\":93},\"tip\":{\"x\":-3137,\"y\":-1534,\"radius\":86}},{\"base\":{\"x\":-3137,\"y\":-1534,\"radius\":86},\"tip\":{\"x\":-3086,\"y\":-1784,\"radius\":79}},{\"base\":{\"x\":-3086,\"y\":-1784,\"radius\":79},\"tip\":{\"x\":-3012,\"y\":-2028,\"radius\":71}},{\"base\":{\"x\":-3012,\"y\":-2028,\"radius\":71},\"tip\":{\"x\":-2922,\"y\":-2267,\"radius\":63}},{\"base\":{\"x\":-2922,\"y\":-2267,\"radius\":63},\"tip\":{\"x\":-2826,\"y\":-2503,\"radius\":55}},{\"base\":{\"x\":-2826,\"y\":-2503,\"radius\":55},\"tip\":{\"x\":-2724,\"y\":-2738,\"radius\":46}},{\"base\":{\"x\":-2724,\"y\":-2738,\"radius\":46},\"tip\":{\"x\":-2613,\"y\":-2967,\"radius\":37}},{\"base\":{\"x\":-2613,\"y\":-2967,\"radius\":37},\"tip\":{\"x\":-2479,\"y\":-3184,\"radius\":27}},{\"base\":{\"x\":-2479,\"y\":-3184,\"radius\":27},\"tip\":{\"x\":-2305,\"y\":-3371,\"radius\":17}}]},{\"season\":1,\"limbs\":[{\"base\":{\"x\":-1404,\"y\":2157,\"radius\":98},\"tip\":{\"x\":-1443,\"y\":1966,\"radius\":98}},{\"base\":{\"x\":-1443,\"y\":1966,\"radius\":98},\"tip\":{\"x\":-1421,\"y\":1772,\"radius\":97}},{\"base\":{\"x\":-1421,\"y\":1772,\"radius\":97},\"tip\":{\"x\":-1352,\"y\":1589,\"radius\":96}},{\"base\":{\"x\":-1352,\"y\":1589,\"radius\":96},\"tip\":{\"x\":-1251,\"y\":1423,\"radius\":94}},{\"base\":{\"x\":-1251,\"y\":1423,\"radius\":94},\"tip\":{\"x\":-1128,\"y\":1271,\"radius\":92}},{\"base\":{\"x\":-1128,\"y\":1271,\"radius\":92},\"tip\":{\"x\":-989,\"y\":1134,\"radius\":89}},{\"base\":{\"x\":-989,\"y\":1134,\"radius\":89},\"tip\":{\"x\":-839,\"y\":1011,\"radius\":86}},{\"base\":{\"x\":-839,\"y\":1011,\"radius\":86},\"tip\":{\"x\":-677,\"y\":901,\"radius\":82}},{\"base\":{\"x\":-677,\"y\":901,\"radius\":82},\"tip\":{\"x\":-505,\"y\":809,\"radius\":78}},{\"base\":{\"x\":-505,\"y\":809,\"radius\":78},\"tip\":{\"x\":-323,\"y\":740,\"radius\":73}},{\"base\":{\"x\":-323,\"y\":740,\"radius\":73},\"tip\":{\"x\":-132,\"y\":699,\"radius\":68}},{\"base\":{\"x\":-132,\"y\":699,\"radius\":68},\"tip\":{\"x\":62,\"y\":692,\"radius\":62}},{\"base\":{\"x\":62,\"y\":692,\"radius\":62},\"tip\":{\"x\":255,\"y\":723,\"radius\":56}},{\"base\":{\"x\":255,\"y\":723,\"radius\":56},\"tip\":{\"x\":438,\"y\":789,\"radius\":49}},{\"base\":{\"x\":438,\"y\":789,\"radius\":49},\"tip\":{\"x\":606,\"y\":890,\"radius\":42}},{\"base\":{\"x\":606,\"y\":890,\"radius\":42},\"tip\":{\"x\":751,\"y\":1020,\"radius\":34}},{\"base\":{\"x\":751,\"y\":1020,\"radius\":34},\"tip\":{\"x\":867,\"y\":1176,\"radius\":26}},{\"base\":{\"x\":867,\"y\":1176,\"radius\":26},\"tip\":{\"x\":943,\"y\":1356,\"radius\":17}}]},{\"season\":1,\"limbs\":[{\"base\":{\"x\":-2664,\"y\":819,\"radius\":90},\"tip\":{\"x\":-2621,\"y\":588,\"radius\":90}},{\"base\":{\"x\":-2621,\"y\":588,\"radius\":90},\"tip\":{\"x\":-2539,\"y\":369,\"radius\":90}},{\"base\":{\"x\":-2539,\"y\":369,\"radius\":90},\"tip\":{\"x\":-2432,\"y\":161,\"radius\":89}},{\"base\":{\"x\":-2432,\"y\":161,\"radius\":89},\"tip\":{\"x\":-2303,\"y\":-35,\"radius\":88}},{\"base\":{\"x\":-2303,\"y\":-35,\"radius\":88},\"tip\":{\"x\":-2151,\"y\":-213,\"radius\":87}},{\"base\":{\"x\":-2151,\"y\":-213,\"radius\":87},\"tip\":{\"x\":-1976,\"y\":-368,\"radius\":86}},{\"base\":{\"x\":-1976,\"y\":-368,\"radius\":86},\"tip\":{\"x\":-1781,\"y\":-497,\"radius\":85}},{\"base\":{\"x\":-1781,\"y\":-497,\"radius\":85},\"tip\":{\"x\":-1571,\"y\":-602,\"radius\":83}},{\"base\":{\"x\":-1571,\"y\":-602,\"radius\":83},\"tip\":{\"x\":-1353,\"y\":-686,\"radius\":81}},{\"base\":{\"x\":-1353,\"y\":-686,\"radius\":81},\"tip\":{\"x\":-1130,\"y\":-758,\"radius\":79}},{\"base\":{\"x\":-1130,\"y\":-758,\"radius\":79},\"tip\":{\"x\":-906,\"y\":-825,\"radius\":77}},{\"base\":{\"x\":-906,\"y\":-825,\"radius\":77},\"tip\":{\"x\":-681,\"y\":-890,\"radius\":74}},{\"base\":{\"x\":-681,\"y\":-890,\"radius\":74},\"tip\":{\"x\":-455,\"y\":-950,\"radius\":72}},{\"base\":{\"x\":-455,\"y\":-950,\"radius\":72},\"tip\":{\"x\":-226,\"y\":-999,\"radius\":69}},{\"base\":{\"x\":-226,\"y\":-999,\"radius\":69},\"tip\":{\"x\":6,\"y\":-1029,\"radius\":66}},{\"base\":{\"x\":6,\"y\":-1029,\"radius\":66},\"tip\":{\"x\":240,\"y\":-1031,\"radius\":62}},{\"base\":{\"x\":240,\"y\":-1031,\"radius\":62},\"tip\":{\"x\":473,\"y\":-1003,\"radius\":59}},{\"base\":{\"x\":473,\"y\":-1003,\"radius\":59},\"tip\":{\"x\":700,\"y\":-947,\"radius\":55}},{\"base\":{\"x\":700,\"y\":-947,\"radius\":55},\"tip\":{\"x\":920,\"y\":-867,\"radius\":51}},{\"base\":{\"x\":920,\"y\":-867,\"radius\":51},\"tip\":{\"x\":1134,\"y\":-773,\"radius\":47}},{\"base\":{\"x\":1134,\"y\":-773,\"radius\":47},\"tip\":{\"x\":1345,\"y\":-671,\"radius\":42}},{\"base\":{\"x\":1345,\"y\":-671,\"radius\":42},\"tip\":{\"x\":1552,\"y\":-562,\"radius\":38}},{\"base\":{\"x\":1552,\"y\":-562,\"radius\":38},\"tip\":{\"x\":1754,\"y\":-443,\"radius\":33}},{\"base\":{\"x\":1754,\"y\":-443,\"radius\":33},\"tip\":{\"x\":1942,\"y\":-304,\"radius\":28}},{\"base\":{\"x\":1942,\"y\":-304,\"radius\":28},\"tip\":{\"x\":2099,\"y\":-130,\"radius\":23}},{\"base\":{\"x\":2099,\"y\":-130,\"radius\":23},\"tip\":{\"x\":2191,\"y\":85,\"radius\":17}}]},{\"season\":1,\"limbs\":[{\"base\":{\"x\":-3143,\"y\":-1456,\"radius\":84},\"tip\":{\"x\":-3289,\"y\":-1579,\"radius\":81}},{\"base\":{\"x\":-3289,\"y\":-1579,\"radius\":81},\"tip\":{\"x\":-3414,\"y\":-1723,\"radius\":73}},{\"base\":{\"x\":-3414,\"y\":-1723,\"radius\":73},\"tip\":{\"x\":-3515,\"y\":-1885,\"radius\":60}},{\"base\":{\"x\":-3515,\"y\":-1885,\"radius\":60},\"tip\":{\"x\":-3589,\"y\":-2061,\"radius\":41}},{\"base\":{\"x\":-3589,\"y\":-2061,\"radius\":41},\"tip\":{\"x\":-3636,\"y\":-2246,\"radius\":17}}]},{\"season\":1,\"limbs\":[{\"base\":{\"x\":-2763,\"y\":-2649,\"radius\":47},\"tip\":{\"x\":-2831,\"y\":-2880,\"radius\":44}},{\"base\":{\"x\":-2831,\"y\":-2880,\"radius\":44},\"tip\":{\"x\":-2869,\"y\":-3118,\"radius\":34}},{\"base\":{\"x\":-2869,\"y\":-3118,\"radius\":34},\"tip\":{\"x\":-2874,\"y\":-3359,\"radius\":17}}]},{\"season\":1,\"limbs\":[{\"base\":{\"x\":1419,\"y\":-632,\"radius\":39},\"tip\":{\"x\":1334,\"y\":-522,\"radius\":36}},{\"base\":{\"x\":1334,\"y\":-522,\"radius\":36},\"tip\":{\"x\":1241,\"y\":-417,\"radius\":29}},{\"base\":{\"x\":1241,\"y\":-417,\"radius\":29},\"tip\":{\"x\":1142,\"y\":-319,\"radius\":17}}]},{\"season\":2,\"limbs\":[{\"base\":{\"x\":-3598,\"y\":-2098,\"radius\":34},\"tip\":{\"x\":-3785,\"y\":-2185,\"radius\":33}},{\"base\":{\"x\":-3785,\"y\":-2185,\"radius\":33},\"tip\":{\"x\":-3955,\"y\":-2301,\"radius\":30}},{\"base\":{\"x\":-3955,\"y\":-2301,\"radius\":30},\"tip\":{\"x\":-4104,\"y\":-2443,\"radius\":25}},{\"base\":{\"x\":-4104,\"y\":-2443,\"radius\":25},\"tip\":{\"x\":-4228,\"y\":-2607,\"radius\":17}}]},{\"season\":2,\"limbs\":[{\"base\":{\"x\":-15,\"y\":-1026,\"radius\":62},\"tip\":{\"x\":2,\"y\":-837,\"radius\":57}},{\"base\":{\"x\":2,\"y\":-837,\"radius\":57},\"tip\":{\"x\":12,\"y\":-647,\"radius\":42}},{\"base\":{\"x\":12,\"y\":-647,\"radius\":42},\"tip\":{\"x\":14,\"y\":-456,\"radius\":17}}]}]},\"fixed\":{\"tines\":[{\"season\":1,\"limbs\":[{\"base\":{\"x\":1150,\"y\":2350,\"radius\":150},\"tip\":{\"x\":1338,\"y\":2185,\"radius\":150}},{\"base\":{\"x\":1338,\"y\":2185,\"radius\":150},\"tip\":{\"x\":1525,\"y\":2017,\"radius\":149}},{\"base\":{\"x\":1525,\"y\":2017,\"radius\":149},\"tip\":{\"x\":1710,\"y\":1847,\"radius\":148}},{\"base\":{\"x\":1710,\"y\":1847,\"radius\":148},\"tip\":{\"x\":1890,\"y\":1673,\"radius\":147}},{\"base\":{\"x\":1890,\"y\":1673,\"radius\":147},\"tip\":{\"x\":2058,\"y\":1487,\"radius\":145}},{\"base\":{\"x\":2058,\"y\":1487,\"radius\":145},\"tip\":{\"x\":2207,\"y\":1285,\"radius\":143}},{\"base\":{\"x\":2207,\"y\":1285,\"radius\":143},\"tip\":{\"x\":2330,\"y\":1067,\"radius\":140}},{\"base\":{\"x\":2330,\"y\":1067,\"radius\":140},\"tip\":{\"x\":2427,\"y\":835,\"radius\":137}},{\"base\":{\"x\":2427,\"y\":835,\"radius\":137},\"tip\":{\"x\":2501,\"y\":595,\"radius\":134}},{\"base\":{\"x\":2501,\"y\":595,\"radius\":134},\"tip\":{\"x\":2560,\"y\":352,\"radius\":130}},{\"base\":{\"x\":2560,\"y\":352,\"radius\":130},\"tip\":{\"x\":2614,\"y\":107,\"radius\":126}},{\"base\":{\"x\":2614,\"y\":107,\"radius\":126},\"tip\":{\"x\":2666,\"y\":-138,\"radius\":122}},{\"base\":{\"x\":2666,\"y\":-138,\"radius\":122},\"tip\":{\"x\":2714,\"y\":-384,\"radius\":117}},{\"base\":{\"x\":2714,\"y\":-384,\"radius\":117},\"tip\":{\"x\":2751,\"y\":-632,\"radius\":111}},{\"base\":{\"x\":2751,\"y\":-632,\"radius\":111},\"tip\":{\"x\":2768,\"y\":-883,\"radius\":106}},{\"base\":{\"x\":2768,\"y\":-883,\"radius\":106},\"tip\":{\"x\":2758,\"y\":-1133,\"radius\":100}},{\"base\":{\"x\":2758,\"y\":-1133,\"radius\":100},\"tip\":{\"x\":2716,\"y\":-1380,\"radius\":93}},{\"base\":{\"x\":2716,\"y\":-1380,\"radius\":93},\"tip\":{\"x\":2647,\"y\":-1621,\"radius\":86}},{\"base\":{\"x\":2647,\"y\":-1621,\"radius\":86},\"tip\":{\"x\":2558,\"y\":-1856,\"radius\":79}},{\"base\":{\"x\":2558,\"y\":-1856,\"radius\":79},\"tip\":{\"x\":2458,\"y\":-2086,\"radius\":71}},{\"base\":{\"x\":2458,\"y\":-2086,\"radius\":71},\"tip\":{\"x\":2354,\"y\":-2314,\"radius\":63}},{\"base\":{\"x\":2354,\"y\":-2314,\"radius\":63},\"tip\":{\"x\":2244,\"y\":-2540,\"radius\":55}},{\"base\":{\"x\":2244,\"y\":-2540,\"radius\":55},\"tip\":{\"x\":2123,\"y\":-2759,\"radius\":46}},{\"base\":{\"x\":2123,\"y\":-2759,\"radius\":46},\"tip\":{\"x\":1979,\"y\":-2964,\"radius\":37}},{\"base\":{\"x\":1979,\"y\":-2964,\"radius\":37},\"tip\":{\"x\":1798,\"y\":-3138,\"radius\":27}},{\"base\":{\"x\":1798,\"y\":-3138,\"radius\":27},\"tip\":{\"x\":1573,\"y\":-3248,\"radius\":17}}]},{\"season\":1,\"limbs\":[{\"base\":{\"x\":2016,\"y\":1534,\"radius\":94},\"tip\":{\"x\":2010,\"y\":1337,\"radius\":94}},{\"base\":{\"x\":2010,\"y\":1337,\"radius\":94},\"tip\":{\"x\":1970,\"y\":1145,\"radius\":94}},{\"base\":{\"x\":1970,\"y\":1145,\"radius\":94},\"tip\":{\"x\":1904,\"y\":959,\"radius\":93}},{\"base\":{\"x\":1904,\"y\":959,\"radius\":93},\"tip\":{\"x\":1818,\"y\":782,\"radius\":92}},{\"base\":{\"x\":1818,\"y\":782,\"radius\":92},\"tip\":{\"x\":1712,\"y\":617,\"radius\":91}},{\"base\":{\"x\":1712,\"y\":617,\"radius\":91},\"tip\":{\"x\":1585,\"y\":467,\"radius\":90}},{\"base\":{\"x\":1585,\"y\":467,\"radius\":90},\"tip\":{\"x\":1438,\"y\":336,\"radius\":88}},{\"base\":{\"x\":1438,\"y\":336,\"radius\":88},\"tip\":{\"x\":1275,\"y\":227,\"radius\":86}},{\"base\":{\"x\":1275,\"y\":227,\"radius\":86},\"tip\":{\"x\":1098,\"y\":140,\"radius\":84}},{\"base\":{\"x\":1098,\"y\":140,\"radius\":84},\"tip\":{\"x\":913,\"y\":74,\"radius\":82}},{\"base\":{\"x\":913,\"y\":74,\"radius\":82},\"tip\":{\"x\":723,\"y\":23,\"radius\":79}},{\"base\":{\"x\":723,\"y\":23,\"radius\":79},\"tip\":{\"x\":530,\"y\":-16,\"radius\":76}},{\"base\":{\"x\":530,\"y\":-16,\"radius\":76},\"tip\":{\"x\":336,\"y\":-47,\"radius\":73}},{\"base\":{\"x\":336,\"y\":-47,\"radius\":73},\"tip\":{\"x\":141,\"y\":-73,\"radius\":70}},{\"base\":{\"x\":141,\"y\":-73,\"radius\":70},\"tip\":{\"x\":-55,\"y\":-90,\"radius\":66}},{\"base\":{\"x\":-55,\"y\":-90,\"radius\":66},\"tip\":{\"x\":-251,\"y\":-98,\"radius\":62}},{\"base\":{\"x\":-251,\"y\":-98,\"radius\":62},\"tip\":{\"x\":-448,\"y\":-89,\"radius\":58}},{\"base\":{\"x\":-448,\"y\":-89,\"radius\":58},\"tip\":{\"x\":-642,\"y\":-59,\"radius\":54}},{\"base\":{\"x\":-642,\"y\":-59,\"radius\":54},\"tip\":{\"x\":-831,\"y\":-4,\"radius\":50}},{\"base\":{\"x\":-831,\"y\":-4,\"radius\":50},\"tip\":{\"x\":-1009,\"y\":79,\"radius\":45}},{\"base\":{\"x\":-1009,\"y\":79,\"radius\":45},\"tip\":{\"x\":-1172,\"y\":189,\"radius\":40}},{\"base\":{\"x\":-1172,\"y\":189,\"radius\":40},\"tip\":{\"x\":-1316,\"y\":323,\"radius\":34}},{\"base\":{\"x\":-1316,\"y\":323,\"radius\":34},\"tip\":{\"x\":-1434,\"y\":480,\"radius\":29}},{\"base\":{\"x\":-1434,\"y\":480,\"radius\":29},\"tip\":{\"x\":-1519,\"y\":657,\"radius\":23}},{\"base\":{\"x\":-1519,\"y\":657,\"radius\":23},\"tip\":{\"x\":-1554,\"y\":851,\"radius\":17}}]},{\"season\":1,\"limbs\":[{\"base\":{\"x\":2723,\"y\":-446,\"radius\":86},\"tip\":{\"x\":2650,\"y\":-658,\"radius\":86}},{\"base\":{\"x\":2650,\"y\":-658,\"radius\":86},\"tip\":{\"x\":2529,\"y\":-847,\"radius\":86}},{\"base\":{\"x\":2529,\"y\":-847,\"radius\":86},\"tip\":{\"x\":2373,\"y\":-1009,\"radius\":85}},{\"base\":{\"x\":2373,\"y\":-1009,\"radius\":85},\"tip\":{\"x\":2193,\"y\":-1143,\"radius\":84}},{\"base\":{\"x\":2193,\"y\":-1143,\"radius\":84},\"tip\":{\"x\":1997,\"y\":-1252,\"radius\":83}},{\"base\":{\"x\":1997,\"y\":-1252,\"radius\":83},\"tip\":{\"x\":1791,\"y\":-1341,\"radius\":82}},{\"base\":{\"x\":1791,\"y\":-1341,\"radius\":82},\"tip\":{\"x\":1581,\"y\":-1419,\"radius\":81}},{\"base\":{\"x\":1581,\"y\":-1419,\"radius\":81},\"tip\":{\"x\":1369,\"y\":-1493,\"radius\":79}},{\"base\":{\"x\":1369,\"y\":-1493,\"radius\":79},\"tip\":{\"x\":1157,\"y\":-1567,\"radius\":78}},{\"base\":{\"x\":1157,\"y\":-1567,\"radius\":78},\"tip\":{\"x\":945,\"y\":-1640,\"radius\":76}},{\"base\":{\"x\":945,\"y\":-1640,\"radius\":76},\"tip\":{\"x\":732,\"y\":-1709,\"radius\":74}},{\"base\":{\"x\":732,\"y\":-1709,\"radius\":74},\"tip\":{\"x\":515,\"y\":-1766,\"radius\":71}},{\"base\":{\"x\":515,\"y\":-1766,\"radius\":71},\"tip\":{\"x\":293,\"y\":-1803,\"radius\":69}},{\"base\":{\"x\":293,\"y\":-1803,\"radius\":69},\"tip\":{\"x\":69,\"y\":-1817,\"radius\":66}},{\"base\":{\"x\":69,\"y\":-1817,\"radius\":66},\"tip\":{\"x\":-155,\"y\":-1806,\"radius\":63}},{\"base\":{\"x\":-155,\"y\":-1806,\"radius\":63},\"tip\":{\"x\":-377,\"y\":-1774,\"radius\":60}},{\"base\":{\"x\":-377,\"y\":-1774,\"radius\":60},\"tip\":{\"x\":-596,\"y\":-1726,\"radius\":57}},{\"base\":{\"x\":-596,\"y\":-1726,\"radius\":57},\"tip\":{\"x\":-814,\"y\":-1672,\"radius\":53}},{\"base\":{\"x\":-814,\"y\":-1672,\"radius\":53},\"tip\":{\"x\":-1031,\"y\":-1616,\"radius\":49}},{\"base\":{\"x\":-1031,\"y\":-1616,\"radius\":49},\"tip\":{\"x\":-1248,\"y\":-1560,\"radius\":45}},{\"base\":{\"x\":-1248,\"y\":-1560,\"radius\":45},\"tip\":{\"x\":-1465,\"y\":-1503,\"radius\":41}},{\"base\":{\"x\":-1465,\"y\":-1503,\"radius\":41},\"tip\":{\"x\":-1680,\"y\":-1439,\"radius\":37}},{\"base\":{\"x\":-1680,\"y\":-1439,\"radius\":37},\"tip\":{\"x\":-1890,\"y\":-1359,\"radius\":32}},{\"base\":{\"x\":-1890,\"y\":-1359,\"radius\":32},\"tip\":{\"x\":-2091,\"y\":-1259,\"radius\":27}},{\"base\":{\"x\":-2091,\"y\":-1259,\"radius\":27},\"tip\":{\"x\":-2277,\"y\":-1134,\"radius\":22}},{\"base\":{\"x\":-2277,\"y\":-1134,\"radius\":22},\"tip\":{\"x\":-2443,\"y\":-983,\"radius\":17}}]},{\"season\":1,\"limbs\":[{\"base\":{\"x\":2472,\"y\":-2053,\"radius\":69},\"tip\":{\"x\":2551,\"y\":-2260,\"radius\":65}},{\"base\":{\"x\":2551,\"y\":-2260,\"radius\":65},\"tip\":{\"x\":2578,\"y\":-2479,\"radius\":56}},{\"base\":{\"x\":2578,\"y\":-2479,\"radius\":56},\"tip\":{\"x\":2553,\"y\":-2699,\"radius\":40}},{\"base\":{\"x\":2553,\"y\":-2699,\"radius\":40},\"tip\":{\"x\":2478,\"y\":-2907,\"radius\":17}}]},{\"season\":1,\"limbs\":[{\"base\":{\"x\":2454,\"y\":747,\"radius\":90},\"tip\":{\"x\":2652,\"y\":720,\"radius\":88}},{\"base\":{\"x\":2652,\"y\":720,\"radius\":88},\"tip\":{\"x\":2846,\"y\":675,\"radius\":82}},{\"base\":{\"x\":2846,\"y\":675,\"radius\":82},\"tip\":{\"x\":3036,\"y\":614,\"radius\":72}},{\"base\":{\"x\":3036,\"y\":614,\"radius\":72},\"tip\":{\"x\":3220,\"y\":537,\"radius\":58}},{\"base\":{\"x\":3220,\"y\":537,\"radius\":58},\"tip\":{\"x\":3396,\"y\":443,\"radius\":39}},{\"base\":{\"x\":3396,\"y\":443,\"radius\":39},\"tip\":{\"x\":3563,\"y\":335,\"radius\":17}}]},{\"season\":1,\"limbs\":[{\"base\":{\"x\":-1140,\"y\":167,\"radius\":41},\"tip\":{\"x\":-1183,\"y\":-6,\"radius\":38}},{\"base\":{\"x\":-1183,\"y\":-6,\"radius\":38},\"tip\":{\"x\":-1254,\"y\":-169,\"radius\":30}},{\"base\":{\"x\":-1254,\"y\":-169,\"radius\":30},\"tip\":{\"x\":-1352,\"y\":-318,\"radius\":17}}]},{\"season\":2,\"limbs\":[{\"base\":{\"x\":3439,\"y\":415,\"radius\":32},\"tip\":{\"x\":3460,\"y\":185,\"radius\":30}},{\"base\":{\"x\":3460,\"y\":185,\"radius\":30},\"tip\":{\"x\":3547,\"y\":-28,\"radius\":25}},{\"base\":{\"x\":3547,\"y\":-28,\"radius\":25},\"tip\":{\"x\":3693,\"y\":-207,\"radius\":17}}]}]},\"easing\":27,\"escape\":[{\"x\":0,\"y\":0,\"turn\":0},{\"x\":-11,\"y\":-46,\"turn\":-25},{\"x\":-22,\"y\":-89,\"turn\":-52},{\"x\":-35,\"y\":-128,\"turn\":-82},{\"x\":-49,\"y\":-164,\"turn\":-117},{\"x\":-65,\"y\":-195,\"turn\":-157},{\"x\":-83,\"y\":-222,\"turn\":-201},{\"x\":-103,\"y\":-244,\"turn\":-250},{\"x\":-125,\"y\":-262,\"turn\":-303},{\"x\":-148,\"y\":-276,\"turn\":-361},{\"x\":-172,\"y\":-287,\"turn\":-422},{\"x\":-197,\"y\":-295,\"turn\":-485},{\"x\":-223,\"y\":-300,\"turn\":-551},{\"x\":-249,\"y\":-303,\"turn\":-618},{\"x\":-276,\"y\":-305,\"turn\":-687},{\"x\":-303,\"y\":-306,\"turn\":-756},{\"x\":-331,\"y\":-305,\"turn\":-827},{\"x\":-360,\"y\":-302,\"turn\":-900},{\"x\":-390,\"y\":-297,\"turn\":-975},{\"x\":-419,\"y\":-291,\"turn\":-1050},{\"x\":-449,\"y\":-286,\"turn\":-1125},{\"x\":-478,\"y\":-280,\"turn\":-1200},{\"x\":-508,\"y\":-273,\"turn\":-1275},{\"x\":-537,\"y\":-266,\"turn\":-1350},{\"x\":-566,\"y\":-259,\"turn\":-1425},{\"x\":-595,\"y\":-252,\"turn\":-1500},{\"x\":-624,\"y\":-244,\"turn\":-1575},{\"x\":-653,\"y\":-235,\"turn\":-1650},{\"x\":-682,\"y\":-227,\"turn\":-1725},{\"x\":-711,\"y\":-217,\"turn\":-1800},{\"x\":-739,\"y\":-208,\"turn\":-1875},{\"x\":-768,\"y\":-198,\"turn\":-1950},{\"x\":-796,\"y\":-188,\"turn\":-2025},{\"x\":-824,\"y\":-177,\"turn\":-2100},{\"x\":-852,\"y\":-166,\"turn\":-2175},{\"x\":-880,\"y\":-155,\"turn\":-2250},{\"x\":-908,\"y\":-143,\"turn\":-2325},{\"x\":-935,\"y\":-131,\"turn\":-2400},{\"x\":-963,\"y\":-119,\"turn\":-2475},{\"x\":-990,\"y\":-106,\"turn\":-2550},{\"x\":-1017,\"y\":-93,\"turn\":-2625},{\"x\":-1044,\"y\":-79,\"turn\":-2700},{\"x\":-1071,\"y\":-65,\"turn\":-2775},{\"x\":-1097,\"y\":-51,\"turn\":-2850},{\"x\":-1124,\"y\":-37,\"turn\":-2925},{\"x\":-1150,\"y\":-22,\"turn\":-3000},{\"x\":-1176,\"y\":-7,\"turn\":-3075},{\"x\":-1202,\"y\":9,\"turn\":-3150},{\"x\":-1227,\"y\":25,\"turn\":-3225},{\"x\":-1253,\"y\":41,\"turn\":-3300},{\"x\":-1278,\"y\":58,\"turn\":-3375},{\"x\":-1303,\"y\":75,\"turn\":-3450},{\"x\":-1327,\"y\":92,\"turn\":-3525},{\"x\":-1352,\"y\":109,\"turn\":-3600},{\"x\":-1376,\"y\":127,\"turn\":-3675},{\"x\":-1400,\"y\":145,\"turn\":-3750},{\"x\":-1424,\"y\":164,\"turn\":-3825},{\"x\":-1447,\"y\":183,\"turn\":-3900},{\"x\":-1471,\"y\":202,\"turn\":-3975},{\"x\":-1494,\"y\":221,\"turn\":-4050},{\"x\":-1516,\"y\":241,\"turn\":-4125},{\"x\":-1539,\"y\":261,\"turn\":-4200},{\"x\":-1561,\"y\":281,\"turn\":-4275},{\"x\":-1583,\"y\":302,\"turn\":-4350},{\"x\":-1605,\"y\":323,\"turn\":-4425},{\"x\":-1626,\"y\":344,\"turn\":-4500},{\"x\":-1647,\"y\":365,\"turn\":-4575},{\"x\":-1668,\"y\":387,\"turn\":-4650},{\"x\":-1689,\"y\":409,\"turn\":-4725},{\"x\":-1709,\"y\":431,\"turn\":-4800},{\"x\":-1729,\"y\":454,\"turn\":-4875},{\"x\":-1749,\"y\":476,\"turn\":-4950},{\"x\":-1768,\"y\":499,\"turn\":-5025},{\"x\":-1787,\"y\":523,\"turn\":-5100},{\"x\":-1806,\"y\":546,\"turn\":-5175},{\"x\":-1825,\"y\":570,\"turn\":-5250},{\"x\":-1843,\"y\":594,\"turn\":-5325},{\"x\":-1861,\"y\":618,\"turn\":-5400},{\"x\":-1878,\"y\":643,\"turn\":-5475},{\"x\":-1895,\"y\":667,\"turn\":-5550},{\"x\":-1912,\"y\":692,\"turn\":-5625},{\"x\":-1929,\"y\":717,\"turn\":-5700},{\"x\":-1945,\"y\":743,\"turn\":-5775},{\"x\":-1961,\"y\":768,\"turn\":-5850},{\"x\":-1977,\"y\":794,\"turn\":-5925},{\"x\":-1992,\"y\":820,\"turn\":-6000},{\"x\":-2007,\"y\":846,\"turn\":-6075},{\"x\":-2021,\"y\":873,\"turn\":-6150},{\"x\":-2035,\"y\":899,\"turn\":-6225},{\"x\":-2049,\"y\":926,\"turn\":-6300},{\"x\":-2063,\"y\":953,\"turn\":-6375},{\"x\":-2076,\"y\":980,\"turn\":-6450},{\"x\":-2089,\"y\":1007,\"turn\":-6525},{\"x\":-2101,\"y\":1035,\"turn\":-6600},{\"x\":-2113,\"y\":1062,\"turn\":-6675},{\"x\":-2125,\"y\":1090,\"turn\":-6750},{\"x\":-2136,\"y\":1118,\"turn\":-6825},{\"x\":-2147,\"y\":1146,\"turn\":-6900},{\"x\":-2158,\"y\":1174,\"turn\":-6975},{\"x\":-2168,\"y\":1202,\"turn\":-7050},{\"x\":-2178,\"y\":1231,\"turn\":-7125},{\"x\":-2187,\"y\":1259,\"turn\":-7200},{\"x\":-2197,\"y\":1288,\"turn\":-7275},{\"x\":-2205,\"y\":1317,\"turn\":-7350},{\"x\":-2214,\"y\":1346,\"turn\":-7425},{\"x\":-2222,\"y\":1375,\"turn\":-7500},{\"x\":-2229,\"y\":1404,\"turn\":-7575},{\"x\":-2236,\"y\":1433,\"turn\":-7650},{\"x\":-2243,\"y\":1462,\"turn\":-7725},{\"x\":-2250,\"y\":1492,\"turn\":-7800},{\"x\":-2256,\"y\":1521,\"turn\":-7875},{\"x\":-2261,\"y\":1551,\"turn\":-7950},{\"x\":-2267,\"y\":1580,\"turn\":-8025},{\"x\":-2272,\"y\":1610,\"turn\":-8100},{\"x\":-2276,\"y\":1640,\"turn\":-8175},{\"x\":-2280,\"y\":1670,\"turn\":-8250},{\"x\":-2284,\"y\":1700,\"turn\":-8325},{\"x\":-2291,\"y\":1733,\"turn\":-8396},{\"x\":-2300,\"y\":1767,\"turn\":-8464},{\"x\":-2311,\"y\":1802,\"turn\":-8529},{\"x\":-2325,\"y\":1838,\"turn\":-8589},{\"x\":-2343,\"y\":1876,\"turn\":-8644},{\"x\":-2364,\"y\":1915,\"turn\":-8694},{\"x\":-2389,\"y\":1956,\"turn\":-8738},{\"x\":-2417,\"y\":1999,\"turn\":-8777},{\"x\":-2448,\"y\":2043,\"turn\":-8812},{\"x\":-2481,\"y\":2088,\"turn\":-8843},{\"x\":-2515,\"y\":2134,\"turn\":-8872},{\"x\":-2550,\"y\":2180,\"turn\":-8899},{\"x\":-2585,\"y\":2225,\"turn\":-8925}]},\"is_solved\":false}",
  "tries": "{\"draft\":{\"season\":2,\"loose\":{\"tines\":[{\"season\":1,\"limbs\":[{\"base\":{\"x\":-1150,\"y\":2350,\"radius\":150},\"tip\":{\"x\":-1355,\"y\":2198,\"radius\":150}},{\"base\":{\"x\":-1355,\"y\":2198,\"radius\":150},\"tip\":{\"x\":-1549,\"y\":2033,\"radius\":149}},{\"base\":{\"x\":-1549,\"y\":2033,\"radius\":149},\"tip\":{\"x\":-1739,\"y\":1862,\"radius\":148}},{\"base\":{\"x\":-1739,\"y\":1862,\"radius\":148},\"tip\":{\"x\":-1928,\"y\":1691,\"radius\":147}},{\"base\":{\"x\":-1928,\"y\":1691,\"radius\":147},\"tip\":{\"x\":-2114,\"y\":1517,\"radius\":145}},{\"base\":{\"x\":-2114,\"y\":1517,\"radius\":145},\"tip\":{\"x\":-2295,\"y\":1336,\"radius\":143}},{\"base\":{\"x\":-2295,\"y\":1336,\"radius\":143},\"tip\":{\"x\":-2461,\"y\":1143,\"radius\":140}},{\"base\":{\"x\":-2461,\"y\":1143,\"radius\":140},\"tip\":{\"x\":-2605,\"y\":932,\"radius\":137}},{\"base\":{\"x\":-2605,\"y\":932,\"radius\":137},\"tip\":{\"x\":-2722,\"y\":705,\"radius\":134}},{\"base\":{\"x\":-2722,\"y\":705,\"radius\":134},\"tip\":{\"x\":-2813,\"y\":467,\"radius\":130}},{\"base\":{\"x\":-2813,\"y\":467,\"radius\":130},\"tip\":{\"x\":-2884,\"y\":222,\"radius\":126}},{\"base\":{\"x\":-2884,\"y\":222,\"radius\":126},\"tip\":{\"x\":-2945,\"y\":-25,\"radius\":122}},{\"base\":{\"x\":-2945,\"y\":-25,\"radius\":122},\"tip\":{\"x\":-3003,\"y\":-274,\"radius\":117}},{\"base\":{\"x\":-3003,\"y\":-274,\"radius\":117},\"tip\":{\"x\":-3060,\"y\":-523,\"radius\":111}},{\"base\":{\"x\":-3060,\"y\":-523,\"radius\":111},\"tip\":{\"x\":-3110,\"y\":-773,\"radius\":106}},{\"base\":{\"x\":-3110,\"y\":-773,\"radius\":106},\"tip\":{\"x\":-3146,\"y\":-1025,\"radius\":100}},{\"base\":{\"x\":-3146,\"y\":-1025,\"radius\":100},\"tip\":{\"x\":-3156,\"y\":-1280,\"radius\":93}},{\"base\":{\"x\":-3156,\"y\":-1280,\"radius\":93},\"tip\":{\"x\":-3137,\"y\":-1534,\"radius\":86}},{\"base\":{\"x\":-3137,\"y\":-1534,\"radius\":86},\"tip\":{\"x\":-3086,\"y\":-1784,\"radius\":79}},{\"base\":{\"x\":-3086,\"y\":-1784,\"radius\":79},\"tip\":{\"x\":-3012,\"y\":-2028,\"radius\":71}},{\"base\":{\"x\":-3012,\"y\":-2028,\"radius\":71},\"tip\":{\"x\":-2922,\"y\":-2267,\"radius\":63}},{\"base\":{\"x\":-2922,\"y\":-2267,\"radius\":63},\"tip\":{\"x\":-2826,\"y\":-2503,\"radius\":55}},{\"base\":{\"x\":-2826,\"y\":-2503,\"radius\":55},\"tip\":{\"x\":-2724,\"y\":-2738,\"radius\":46}},{\"base\":{\"x\":-2724,\"y\":-2738,\"radius\":46},\"tip\":{\"x\":-2613,\"y\":-2967,\"radius\":37}},{\"base\":{\"x\":-2613,\"y\":-2967,\"radius\":37},\"tip\":{\"x\":-2479,\"y\":-3184,\"radius\":27}},{\"base\":{\"x\":-2479,\"y\":-3184,\"radius\":27},\"tip\":{\"x\":-2305,\"y\":-3371,\"radius\":17}}]},{\"season\":1,\"limbs\":[{\"base\":{\"x\":-1404,\"y\":2157,\"radius\":98},\"tip\":{\"x\":-1443,\"y\":1966,\"radius\":98}},{\"base\":{\"x\":-1443,\"y\":1966,\"radius\":98},\"tip\":{\"x\":-1421,\"y\":1772,\"radius\":97}},{\"base\":{\"x\":-1421,\"y\":1772,\"radius\":97},\"tip\":{\"x\":-1352,\"y\":1589,\"radius\":96}},{\"base\":{\"x\":-1352,\"y\":1589,\"radius\":96},\"tip\":{\"x\":-1251,\"y\":1423,\"radius\":94}},{\"base\":{\"x\":-1251,\"y\":1423,\"radius\":94},\"tip\":{\"x\":-1128,\"y\":1271,\"radius\":92}},{\"base\":{\"x\":-1128,\"y\":1271,\"radius\":92},\"tip\":{\"x\":-989,\"y\":1134,\"radius\":89}},{\"base\":{\"x\":-989,\"y\":1134,\"radius\":89},\"tip\":{\"x\":-839,\"y\":1011,\"radius\":86}},{\"base\":{\"x\":-839,\"y\":1011,\"radius\":86},\"tip\":{\"x\":-677,\"y\":901,\"radius\":82}},{\"base\":{\"x\":-677,\"y\":901,\"radius\":82},\"tip\":{\"x\":-505,\"y\":809,\"radius\":78}},{\"base\":{\"x\":-505,\"y\":809,\"radius\":78},\"tip\":{\"x\":-323,\"y\":740,\"radius\":73}},{\"base\":{\"x\":-323,\"y\":740,\"radius\":73},\"tip\":{\"x\":-132,\"y\":699,\"radius\":68}},{\"base\":{\"x\":-132,\"y\":699,\"radius\":68},\"tip\":{\"x\":62,\"y\":692,\"radius\":62}},{\"base\":{\"x\":62,\"y\":692,\"radius\":62},\"tip\":{\"x\":255,\"y\":723,\"radius\":56}},{\"base\":{\"x\":255,\"y\":723,\"radius\":56},\"tip\":{\"x\":438,\"y\":789,\"radius\":49}},{\"base\":{\"x\":438,\"y\":789,\"radius\":49},\"tip\":{\"x\":606,\"y\":890,\"radius\":42}},{\"base\":{\"x\":606,\"y\":890,\"radius\":42},\"tip\":{\"x\":751,\"y\":1020,\"radius\":34}},{\"base\":{\"x\":751,\"y\":1020,\"radius\":34},\"tip\":{\"x\":867,\"y\":1176,\"radius\":26}},{\"base\":{\"x\":867,\"y\":1176,\"radius\":26},\"tip\":{\"x\":943,\"y\":1356,\"radius\":17}}]},{\"season\":1,\"limbs\":[{\"base\":{\"x\":-2664,\"y\":819,\"radius\":90},\"tip\":{\"x\":-2621,\"y\":588,\"radius\":90}},{\"base\":{\"x\":-2621,\"y\":588,\"radius\":90},\"tip\":{\"x\":-2539,\"y\":369,\"radius\":90}},{\"base\":{\"x\":-2539,\"y\":369,\"radius\":90},\"tip\":{\"x\":-2432,\"y\":161,\"radius\":89}},{\"base\":{\"x\":-2432,\"y\":161,\"radius\":89},\"tip\":{\"x\":-2303,\"y\":-35,\"radius\":88}},{\"base\":{\"x\":-2303,\"y\":-35,\"radius\":88},\"tip\":{\"x\":-2151,\"y\":-213,\"radius\":87}},{\"base\":{\"x\":-2151,\"y\":-213,\"radius\":87},\"tip\":{\"x\":-1976,\"y\":-368,\"radius\":86}},{\"base\":{\"x\":-1976,\"y\":-368,\"radius\":86},\"tip\":{\"x\":-1781,\"y\":-497,\"radius\":85}},{\"base\":{\"x\":-1781,\"y\":-497,\"radius\":85},\"tip\":{\"x\":-1571,\"y\":-602,\"radius\":83}},{\"base\":{\"x\":-1571,\"y\":-602,\"radius\":83},\"tip\":{\"x\":-1353,\"y\":-686,\"radius\":81}},{\"base\":{\"x\":-1353,\"y\":-686,\"radius\":81},\"tip\":{\"x\":-1130,\"y\":-758,\"radius\":79}},{\"base\":{\"x\":-1130,\"y\":-758,\"radius\":79},\"tip\":{\"x\":-906,\"y\":-825,\"radius\":77}},{\"base\":{\"x\":-906,\"y\":-825,\"radius\":77},\"tip\":{\"x\":-681,\"y\":-890,\"radius\":74}},{\"base\":{\"x\":-681,\"y\":-890,\"radius\":74},\"tip\":{\"x\":-455,\"y\":-950,\"radius\":72}},{\"base\":{\"x\":-455,\"y\":-950,\"radius\":72},\"tip\":{\"x\":-226,\"y\":-999,\"radius\":69}},{\"base\":{\"x\":-226,\"y\":-999,\"radius\":69},\"tip\":{\"x\":6,\"y\":-1029,\"radius\":66}},{\"base\":{\"x\":6,\"y\":-1029,\"radius\":66},\"tip\":{\"x\":240,\"y\":-1031,\"radius\":62}},{\"base\":{\"x\":240,\"y\":-1031,\"radius\":62},\"tip\":{\"x\":473,\"y\":-1003,\"radius\":59}},{\"base\":{\"x\":473,\"y\":-1003,\"radius\":59},\"tip\":{\"x\":700,\"y\":-947,\"radius\":55}},{\"base\":{\"x\":700,\"y\":-947,\"radius\":55},\"tip\":{\"x\":920,\"y\":-867,\"radius\":51}},{\"base\":{\"x\":920,\"y\":-867,\"radius\":51},\"tip\":{\"x\":1134,\"y\":-773,\"radius\":47}},{\"base\":{\"x\":1134,\"y\":-773,\"radius\":47},\"tip\":{\"x\":1345,\"y\":-671,\"radius\":42}},{\"base\":{\"x\":1345,\"y\":-671,\"radius\":42},\"tip\":{\"x\":1552,\"y\":-562,\"radius\":38}},{\"base\":{\"x\":1552,\"y\":-562,\"radius\":38},\"tip\":{\"x\":1754,\"y\":-443,\"radius\":33}},{\"base\":{\"x\":1754,\"y\":-443,\"radius\":33},\"tip\":{\"x\":1942,\"y\":-304,\"radius\":28}},{\"base\":{\"x\":1942,\"y\":-304,\"radius\":28},\"tip\":{\"x\":2099,\"y\":-130,\"radius\":23}},{\"base\":{\"x\":2099,\"y\":-130,\"radius\":23},\"tip\":{\"x\":2191,\"y\":85,\"radius\":17}}]},{\"season\":1,\"limbs\":[{\"base\":{\"x\":-3143,\"y\":-1456,\"radius\":84},\"tip\":{\"x\":-3289,\"y\":-1579,\"radius\":81}},{\"base\":{\"x\":-3289,\"y\":-1579,\"radius\":81},\"tip\":{\"x\":-3414,\"y\":-1723,\"radius\":73}},{\"base\":{\"x\":-3414,\"y\":-1723,\"radius\":73},\"tip\":{\"x\":-3515,\"y\":-1885,\"radius\":60}},{\"base\":{\"x\":-3515,\"y\":-1885,\"radius\":60},\"tip\":{\"x\":-3589,\"y\":-2061,\"radius\":41}},{\"base\":{\"x\":-3589,\"y\":-2061,\"radius\":41},\"tip\":{\"x\":-3636,\"y\":-2246,\"radius\":17}}]},{\"season\":1,\"limbs\":[{\"base\":{\"x\":-2763,\"y\":-2649,\"radius\":47},\"tip\":{\"x\":-2831,\"y\":-2880,\"radius\":44}},{\"base\":{\"x\":-2831,\"y\":-2880,\"radius\":44},\"tip\":{\"x\":-2869,\"y\":-3118,\"radius\":34}},{\"base\":{\"x\":-2869,\"y\":-3118,\"radius\":34},\"tip\":{\"x\":-2874,\"y\":-3359,\"radius\":17}}]},{\"season\":1,\"limbs\":[{\"base\":{\"x\":1419,\"y\":-632,\"radius\":39},\"tip\":{\"x\":1334,\"y\":-522,\"radius\":36}},{\"base\":{\"x\":1334,\"y\":-522,\"radius\":36},\"tip\":{\"x\":1241,\"y\":-417,\"radius\":29}},{\"base\":{\"x\":1241,\"y\":-417,\"radius\":29},\"tip\":{\"x\":1142,\"y\":-319,\"radius\":17}}]},{\"season\":2,\"limbs\":[{\"base\":{\"x\":-3598,\"y\":-2098,\"radius\":34},\"tip\":{\"x\":-3785,\"y\":-2185,\"radius\":33}},{\"base\":{\"x\":-3785,\"y\":-2185,\"radius\":33},\"tip\":{\"x\":-3955,\"y\":-2301,\"radius\":30}},{\"base\":{\"x\":-3955,\"y\":-2301,\"radius\":30},\"tip\":{\"x\":-4104,\"y\":-2443,\"radius\":25}},{\"base\":{\"x\":-4104,\"y\":-2443,\"radius\":25},\"tip\":{\"x\":-4228,\"y\":-2607,\"radius\":17}}]},{\"season\":2,\"limbs\":[{\"base\":{\"x\":-15,\"y\":-1026,\"radius\":62},\"tip\":{\"x\":2,\"y\":-837,\"radius\":57}},{\"base\":{\"x\":2,\"y\":-837,\"radius\":57},\"tip\":{\"x\":12,\"y\":-647,\"radius\":42}},{\"base\":{\"x\":12,\"y\":-647,\"radius\":42},\"tip\":{\"x\":14,\"y\":-456,\"radius\":17}}]}]},\"fixed\":{\"tines\":[{\"season\":1,\"limbs\":[{\"base\":{\"x\":1150,\"y\":2350,\"radius\":150},\"tip\":{\"x\":1338,\"y\":2185,\"radius\":150}},{\"base\":{\"x\":1338,\"y\":2185,\"radius\":150},\"tip\":{\"x\":1525,\"y\":2017,\"radius\":149}},{\"base\":{\"x\":1525,\"y\":2017,\"radius\":149},\"tip\":{\"x\":1710,\"y\":1847,\"radius\":148}},{\"base\":{\"x\":1710,\"y\":1847,\"radius\":148},\"tip\":{\"x\":1890,\"y\":1673,\"radius\":147}},{\"base\":{\"x\":1890,\"y\":1673,\"radius\":147},\"tip\":{\"x\":2058,\"y\":1487,\"radius\":145}},{\"base\":{\"x\":2058,\"y\":1487,\"radius\":145},\"tip\":{\"x\":2207,\"y\":1285,\"radius\":143}},{\"base\":{\"x\":2207,\"y\":1285,\"radius\":143},\"tip\":{\"x\":2330,\"y\":1067,\"radius\":140}},{\"base\":{\"x\":2330,\"y\":1067,\"radius\":140},\"tip\":{\"x\":2427,\"y\":835,\"radius\":137}},{\"base\":{\"x\":2427,\"y\":835,\"radius\":137},\"tip\":{\"x\":2501,\"y\":595,\"radius\":134}},{\"base\":{\"x\":2501,\"y\":595,\"radius\":134},\"tip\":{\"x\":2560,\"y\":352,\"radius\":130}},{\"base\":{\"x\":2560,\"y\":352,\"radius\":130},\"tip\":{\"x\":2614,\"y\":107,\"radius\":126}},{\"base\":{\"x\":2614,\"y\":107,\"radius\":126},\"tip\":{\"x\":2666,\"y\":-138,\"radius\":122}},{\"base\":{\"x\":2666,\"y\":-138,\"radius\":122},\"tip\":{\"x\":2714,\"y\":-384,\"radius\":117}},{\"base\":{\"x\":2714,\"y\":-384,\"radius\":117},\"tip\":{\"x\":2751,\"y\":-632,\"radius\":111}},{\"base\":{\"x\":2751,\"y\":-632,\"radius\":111},\"tip\":{\"x\":2768,\"y\":-883,\"radius\":106}},{\"base\":{\"x\":2768,\"y\":-883,\"radius\":106},\"tip\":{\"x\":2758,\"y\":-1133,\"radius\":100}},{\"base\":{\"x\":2758,\"y\":-1133,\"radius\":100},\"tip\":{\"x\":2716,\"y\":-1380,\"radius\":93}},{\"base\":{\"x\":2716,\"y\":-1380,\"radius\":93},\"tip\":{\"x\":2647,\"y\":-1621,\"radius\":86}},{\"base\":{\"x\":2647,\"y\":-1621,\"radius\":86},\"tip\":{\"x\":2558,\"y\":-1856,\"radius\":79}},{\"base\":{\"x\":2558,\"y\":-1856,\"radius\":79},\"tip\":{\"x\":2458,\"y\":-2086,\"radius\":71}},{\"base\":{\"x\":2458,\"y\":-2086,\"radius\":71},\"tip\":{\"x\":2354,\"y\":-2314,\"radius\":63}},{\"base\":{\"x\":2354,\"y\":-2314,\"radius\":63},\"tip\":{\"x\":2244,\"y\":-2540,\"radius\":55}},{\"base\":{\"x\":2244,\"y\":-2540,\"radius\":55},\"tip\":{\"x\":2123,\"y\":-2759,\"radius\":46}},{\"base\":{\"x\":2123,\"y\":-2759,\"radius\":46},\"tip\":{\"x\":1979,\"y\":-2964,\"radius\":37}},{\"base\":{\"x\":1979,\"y\":-2964,\"radius\":37},\"tip\":{\"x\":1798,\"y\":-3138,\"radius\":27}},{\"base\":{\"x\":1798,\"y\":-3138,\"radius\":27},\"tip\":{\"x\":1573,\"y\":-3248,\"radius\":17}}]},{\"season\":1,\"limbs\":[{\"base\":{\"x\":2016,\"y\":1534,\"radius\":94},\"tip\":{\"x\":2010,\"y\":1337,\"radius\":94}},{\"base\":{\"x\":2010,\"y\":1337,\"radius\":94},\"tip\":{\"x\":1970,\"y\":1145,\"radius\":94}},{\"base\":{\"x\":1970,\"y\":1145,\"radius\":94},\"tip\":{\"x\":1904,\"y\":959,\"radius\":93}},{\"base\":{\"x\":1904,\"y\":959,\"radius\":93},\"tip\":{\"x\":1818,\"y\":782,\"radius\":92}},{\"base\":{\"x\":1818,\"y\":782,\"radius\":92},\"tip\":{\"x\":1712,\"y\":617,\"radius\":91}},{\"base\":{\"x\":1712,\"y\":617,\"radius\":91},\"tip\":{\"x\":1585,\"y\":467,\"radius\":90}},{\"base\":{\"x\":1585,\"y\":467,\"radius\":90},\"tip\":{\"x\":1438,\"y\":336,\"radius\":88}},{\"base\":{\"x\":1438,\"y\":336,\"radius\":88},\"tip\":{\"x\":1275,\"y\":227,\"radius\":86}},{\"base\":{\"x\":1275,\"y\":227,\"radius\":86},\"tip\":{\"x\":1098,\"y\":140,\"radius\":84}},{\"base\":{\"x\":1098,\"y\":140,\"radius\":84},\"tip\":{\"x\":913,\"y\":74,\"radius\":82}},{\"base\":{\"x\":913,\"y\":74,\"radius\":82},\"tip\":{\"x\":723,\"y\":23,\"radius\":79}},{\"base\":{\"x\":723,\"y\":23,\"radius\":79},\"tip\":{\"x\":530,\"y\":-16,\"radius\":76}},{\"base\":{\"x\":530,\"y\":-16,\"radius\":76},\"tip\":{\"x\":336,\"y\":-47,\"radius\":73}},{\"base\":{\"x\":336,\"y\":-47,\"radius\":73},\"tip\":{\"x\":141,\"y\":-73,\"radius\":70}},{\"base\":{\"x\":141,\"y\":-73,\"radius\":70},\"tip\":{\"x\":-55,\"y\":-90,\"radius\":66}},{\"base\":{\"x\":-55,\"y\":-90,\"radius\":66},\"tip\":{\"x\":-251,\"y\":-98,\"radius\":62}},{\"base\":{\"x\":-251,\"y\":-98,\"radius\":62},\"tip\":{\"x\":-448,\"y\":-89,\"radius\":58}},{\"base\":{\"x\":-448,\"y\":-89,\"radius\":58},\"tip\":{\"x\":-642,\"y\":-59,\"radius\":54}},{\"base\":{\"x\":-642,\"y\":-59,\"radius\":54},\"tip\":{\"x\":-831,\"y\":-4,\"radius\":50}},{\"base\":{\"x\":-831,\"y\":-4,\"radius\":50},\"tip\":{\"x\":-1009,\"y\":79,\"radius\":45}},{\"base\":{\"x\":-1009,\"y\":79,\"radius\":45},\"tip\":{\"x\":-1172,\"y\":189,\"radius\":40}},{\"base\":{\"x\":-1172,\"y\":189,\"radius\":40},\"tip\":{\"x\":-1316,\"y\":323,\"radius\":34}},{\"base\":{\"x\":-1316,\"y\":323,\"radius\":34},\"tip\":{\"x\":-1434,\"y\":480,\"radius\":29}},{\"base\":{\"x\":-1434,\"y\":480,\"radius\":29},\"tip\":{\"x\":-1519,\"y\":657,\"radius\":23}},{\"base\":{\"x\":-1519,\"y\":657,\"radius\":23},\"tip\":{\"x\":-1554,\"y\":851,\"radius\":17}}]},{\"season\":1,\"limbs\":[{\"base\":{\"x\":2723,\"y\":-446,\"radius\":86},\"tip\":{\"x\":2650,\"y\":-658,\"radius\":86}},{\"base\":{\"x\":2650,\"y\":-658,\"radius\":86},\"tip\":{\"x\":2529,\"y\":-847,\"radius\":86}},{\"base\":{\"x\":2529,\"y\":-847,\"radius\":86},\"tip\":{\"x\":2373,\"y\":-1009,\"radius\":85}},{\"base\":{\"x\":2373,\"y\":-1009,\"radius\":85},\"tip\":{\"x\":2193,\"y\":-1143,\"radius\":84}},{\"base\":{\"x\":2193,\"y\":-1143,\"radius\":84},\"tip\":{\"x\":1997,\"y\":-1252,\"radius\":83}},{\"base\":{\"x\":1997,\"y\":-1252,\"radius\":83},\"tip\":{\"x\":1791,\"y\":-1341,\"radius\":82}},{\"base\":{\"x\":1791,\"y\":-1341,\"radius\":82},\"tip\":{\"x\":1581,\"y\":-1419,\"radius\":81}},{\"base\":{\"x\":1581,\"y\":-1419,\"radius\":81},\"tip\":{\"x\":1369,\"y\":-1493,\"radius\":79}},{\"base\":{\"x\":1369,\"y\":-1493,\"radius\":79},\"tip\":{\"x\":1157,\"y\":-1567,\"radius\":78}},{\"base\":{\"x\":1157,\"y\":-1567,\"radius\":78},\"tip\":{\"x\":945,\"y\":-1640,\"radius\":76}},{\"base\":{\"x\":945,\"y\":-1640,\"radius\":76},\"tip\":{\"x\":732,\"y\":-1709,\"radius\":74}},{\"base\":{\"x\":732,\"y\":-1709,\"radius\":74},\"tip\":{\"x\":515,\"y\":-1766,\"radius\":71}},{\"base\":{\"x\":515,\"y\":-1766,\"radius\":71},\"tip\":{\"x\":293,\"y\":-1803,\"radius\":69}},{\"base\":{\"x\":293,\"y\":-1803,\"radius\":69},\"tip\":{\"x\":69,\"y\":-1817,\"radius\":66}},{\"base\":{\"x\":69,\"y\":-1817,\"radius\":66},\"tip\":{\"x\":-155,\"y\":-1806,\"radius\":63}},{\"base\":{\"x\":-155,\"y\":-1806,\"radius\":63},\"tip\":{\"x\":-377,\"y\":-1774,\"radius\":60}},{\"base\":{\"x\":-377,\"y\":-1774,\"radius\":60},\"tip\":{\"x\":-596,\"y\":-1726,\"radius\":57}},{\"base\":{\"x\":-596,\"y\":-1726,\"radius\":57},\"tip\":{\"x\":-814,\"y\":-1672,\"radius\":53}},{\"base\":{\"x\":-814,\"y\":-1672,\"radius\":53},\"tip\":{\"x\":-1031,\"y\":-1616,\"radius\":49}},{\"base\":{\"x\":-1031,\"y\":-1616,\"radius\":49},\"tip\":{\"x\":-1248,\"y\":-1560,\"radius\":45}},{\"base\":{\"x\":-1248,\"y\":-1560,\"radius\":45},\"tip\":{\"x\":-1465,\"y\":-1503,\"radius\":41}},{\"base\":{\"x\":-1465,\"y\":-1503,\"radius\":41},\"tip\":{\"x\":-1680,\"y\":-1439,\"radius\":37}},{\"base\":{\"x\":-1680,\"y\":-1439,\"radius\":37},\"tip\":{\"x\":-1890,\"y\":-1359,\"radius\":32}},{\"base\":{\"x\":-1890,\"y\":-1359,\"radius\":32},\"tip\":{\"x\":-2091,\"y\":-1259,\"radius\":27}},{\"base\":{\"x\":-2091,\"y\":-1259,\"radius\":27},\"tip\":{\"x\":-2277,\"y\":-1134,\"radius\":22}},{\"base\":{\"x\":-2277,\"y\":-1134,\"radius\":22},\"tip\":{\"x\":-2443,\"y\":-983,\"radius\":17}}]},{\"season\":1,\"limbs\":[{\"base\":{\"x\":2472,\"y\":-2053,\"radius\":69},\"tip\":{\"x\":2551,\"y\":-2260,\"radius\":65}},{\"base\":{\"x\":2551,\"y\":-2260,\"radius\":65},\"tip\":{\"x\":2578,\"y\":-2479,\"radius\":56}},{\"base\":{\"x\":2578,\"y\":-2479,\"radius\":56},\"tip\":{\"x\":2553,\"y\":-2699,\"radius\":40}},{\"base\":{\"x\":2553,\"y\":-2699,\"radius\":40},\"tip\":{\"x\":2478,\"y\":-2907,\"radius\":17}}]},{\"season\":1,\"limbs\":[{\"base\":{\"x\":2454,\"y\":747,\"radius\":90},\"tip\":{\"x\":2652,\"y\":720,\"radius\":88}},{\"base\":{\"x\":2652,\"y\":720,\"radius\":88},\"tip\":{\"x\":2846,\"y\":675,\"radius\":82}},{\"base\":{\"x\":2846,\"y\":675,\"radius\":82},\"tip\":{\"x\":3036,\"y\":614,\"radius\":72}},{\"base\":{\"x\":3036,\"y\":614,\"radius\":72},\"tip\":{\"x\":3220,\"y\":537,\"radius\":58}},{\"base\":{\"x\":3220,\"y\":537,\"radius\":58},\"tip\":{\"x\":3396,\"y\":443,\"radius\":39}},{\"base\":{\"x\":3396,\"y\":443,\"radius\":39},\"tip\":{\"x\":3563,\"y\":335,\"radius\":17}}]},{\"season\":1,\"limbs\":[{\"base\":{\"x\":-1140,\"y\":167,\"radius\":41},\"tip\":{\"x\":-1183,\"y\":-6,\"radius\":38}},{\"base\":{\"x\":-1183,\"y\":-6,\"radius\":38},\"tip\":{\"x\":-1254,\"y\":-169,\"radius\":30}},{\"base\":{\"x\":-1254,\"y\":-169,\"radius\":30},\"tip\":{\"x\":-1352,\"y\":-318,\"radius\":17}}]},{\"season\":2,\"limbs\":[{\"base\":{\"x\":3439,\"y\":415,\"radius\":32},\"tip\":{\"x\":3460,\"y\":185,\"radius\":30}},{\"base\":{\"x\":3460,\"y\":185,\"radius\":30},\"tip\":{\"x\":3547,\"y\":-28,\"radius\":25}},{\"base\":{\"x\":3547,\"y\":-28,\"radius\":25},\"tip\":{\"x\":3693,\"y\":-207,\"radius\":17}}]}]},\"easing\":27,\"escape\":[{\"x\":0,\"y\":0,\"turn\":0},{\"x\":-11,\"y\":-46,\"turn\":-25},{\"x\":-22,\"y\":-89,\"turn\":-52},{\"x\":-35,\"y\":-128,\"turn\":-82},{\"x\":-49,\"y\":-164,\"turn\":-117},{\"x\":-65,\"y\":-195,\"turn\":-157},{\"x\":-83,\"y\":-222,\"turn\":-201},{\"x\":-103,\"y\":-244,\"turn\":-250},{\"x\":-125,\"y\":-262,\"turn\":-303},{\"x\":-148,\"y\":-276,\"turn\":-361},{\"x\":-172,\"y\":-287,\"turn\":-422},{\"x\":-197,\"y\":-295,\"turn\":-485},{\"x\":-223,\"y\":-300,\"turn\":-551},{\"x\":-249,\"y\":-303,\"turn\":-618},{\"x\":-276,\"y\":-305,\"turn\":-687},{\"x\":-303,\"y\":-306,\"turn\":-756},{\"x\":-331,\"y\":-305,\"turn\":-827},{\"x\":-360,\"y\":-302,\"turn\":-900},{\"x\":-390,\"y\":-297,\"turn\":-975},{\"x\":-419,\"y\":-291,\"turn\":-1050},{\"x\":-449,\"y\":-286,\"turn\":-1125},{\"x\":-478,\"y\":-280,\"turn\":-1200},{\"x\":-508,\"y\":-273,\"turn\":-1275},{\"x\":-537,\"y\":-266,\"turn\":-1350},{\"x\":-566,\"y\":-259,\"turn\":-1425},{\"x\":-595,\"y\":-252,\"turn\":-1500},{\"x\":-624,\"y\":-244,\"turn\":-1575},{\"x\":-653,\"y\":-235,\"turn\":-1650},{\"x\":-682,\"y\":-227,\"turn\":-1725},{\"x\":-711,\"y\":-217,\"turn\":-1800},{\"x\":-739,\"y\":-208,\"turn\":-1875},{\"x\":-768,\"y\":-198,\"turn\":-1950},{\"x\":-796,\"y\":-188,\"turn\":-2025},{\"x\":-824,\"y\":-177,\"turn\":-2100},{\"x\":-852,\"y\":-166,\"turn\":-2175},{\"x\":-880,\"y\":-155,\"turn\":-2250},{\"x\":-908,\"y\":-143,\"turn\":-2325},{\"x\":-935,\"y\":-131,\"turn\":-2400},{\"x\":-963,\"y\":-119,\"turn\":-2475},{\"x\":-990,\"y\":-106,\"turn\":-2550},{\"x\":-1017,\"y\":-93,\"turn\":-2625},{\"x\":-1044,\"y\":-79,\"turn\":-2700},{\"x\":-1071,\"y\":-65,\"turn\":-2775},{\"x\":-1097,\"y\":-51,\"turn\":-2850},{\"x\":-1124,\"y\":-37,\"turn\":-2925},{\"x\":-1150,\"y\":-22,\"turn\":-3000},{\"x\":-1176,\"y\":-7,\"turn\":-3075},{\"x\":-1202,\"y\":9,\"turn\":-3150},{\"x\":-1227,\"y\":25,\"turn\":-3225},{\"x\":-1253,\"y\":41,\"turn\":-3300},{\"x\":-1278,\"y\":58,\"turn\":-3375},{\"x\":-1303,\"y\":75,\"turn\":-3450},{\"x\":-1327,\"y\":92,\"turn\":-3525},{\"x\":-1352,\"y\":109,\"turn\":-3600},{\"x\":-1376,\"y\":127,\"turn\":-3675},{\"x\":-1400,\"y\":145,\"turn\":-3750},{\"x\":-1424,\"y\":164,\"turn\":-3825},{\"x\":-1447,\"y\":183,\"turn\":-3900},{\"x\":-1471,\"y\":202,\"turn\":-3975},{\"x\":-1494,\"y\":221,\"turn\":-4050},{\"x\":-1516,\"y\":241,\"turn\":-4125},{\"x\":-1539,\"y\":261,\"turn\":-4200},{\"x\":-1561,\"y\":281,\"turn\":-4275},{\"x\":-1583,\"y\":302,\"turn\":-4350},{\"x\":-1605,\"y\":323,\"turn\":-4425},{\"x\":-1626,\"y\":344,\"turn\":-4500},{\"x\":-1647,\"y\":365,\"turn\":-4575},{\"x\":-1668,\"y\":387,\"turn\":-4650},{\"x\":-1689,\"y\":409,\"turn\":-4725},{\"x\":-1709,\"y\":431,\"turn\":-4800},{\"x\":-1729,\"y\":454,\"turn\":-4875},{\"x\":-1749,\"y\":476,\"turn\":-4950},{\"x\":-1768,\"y\":499,\"turn\":-5025},{\"x\":-1787,\"y\":523,\"turn\":-5100},{\"x\":-1806,\"y\":546,\"turn\":-5175},{\"x\":-1825,\"y\":570,\"turn\":-5250},{\"x\":-1843,\"y\":594,\"turn\":-5325},{\"x\":-1861,\"y\":618,\"turn\":-5400},{\"x\":-1878,\"y\":643,\"turn\":-5475},{\"x\":-1895,\"y\":667,\"turn\":-5550},{\"x\":-1912,\"y\":692,\"turn\":-5625},{\"x\":-1929,\"y\":717,\"turn\":-5700},{\"x\":-1945,\"y\":743,\"turn\":-5775},{\"x\":-1961,\"y\":768,\"turn\":-5850},{\"x\":-1977,\"y\":794,\"turn\":-5925},{\"x\":-1992,\"y\":820,\"turn\":-6000},{\"x\":-2007,\"y\":846,\"turn\":-6075},{\"x\":-2021,\"y\":873,\"turn\":-6150},{\"x\":-2035,\"y\":899,\"turn\":-6225},{\"x\":-2049,\"y\":926,\"turn\":-6300},{\"x\":-2063,\"y\":953,\"turn\":-6375},{\"x\":-2076,\"y\":980,\"turn\":-6450},{\"x\":-2089,\"y\":1007,\"turn\":-6525},{\"x\":-2101,\"y\":1035,\"turn\":-6600},{\"x\":-2113,\"y\":1062,\"turn\":-6675},{\"x\":-2125,\"y\":1090,\"turn\":-6750},{\"x\":-2136,\"y\":1118,\"turn\":-6825},{\"x\":-2147,\"y\":1146,\"turn\":-6900},{\"x\":-2158,\"y\":1174,\"turn\":-6975},{\"x\":-2168,\"y\":1202,\"turn\":-7050},{\"x\":-2178,\"y\":1231,\"turn\":-7125},{\"x\":-2187,\"y\":1259,\"turn\":-7200},{\"x\":-2197,\"y\":1288,\"turn\":-7275},{\"x\":-2205,\"y\":1317,\"turn\":-7350},{\"x\":-2214,\"y\":1346,\"turn\":-7425},{\"x\":-2222,\"y\":1375,\"turn\":-7500},{\"x\":-2229,\"y\":1404,\"turn\":-7575},{\"x\":-2236,\"y\":1433,\"turn\":-7650},{\"x\":-2243,\"y\":1462,\"turn\":-7725},{\"x\":-2250,\"y\":1492,\"turn\":-7800},{\"x\":-2256,\"y\":1521,\"turn\":-7875},{\"x\":-2261,\"y\":1551,\"turn\":-7950},{\"x\":-2267,\"y\":1580,\"turn\":-8025},{\"x\":-2272,\"y\":1610,\"turn\":-8100},{\"x\":-2276,\"y\":1640,\"turn\":-8175},{\"x\":-2280,\"y\":1670,\"turn\":-8250},{\"x\":-2284,\"y\":1700,\"turn\":-8325},{\"x\":-2291,\"y\":1733,\"turn\":-8396},{\"x\":-2300,\"y\":1767,\"turn\":-8464},{\"x\":-2311,\"y\":1802,\"turn\":-8529},{\"x\":-2325,\"y\":1838,\"turn\":-8589},{\"x\":-2343,\"y\":1876,\"turn\":-8644},{\"x\":-2364,\"y\":1915,\"turn\":-8694},{\"x\":-2389,\"y\":1956,\"turn\":-8738},{\"x\":-2417,\"y\":1999,\"turn\":-8777},{\"x\":-2448,\"y\":2043,\"turn\":-8812},{\"x\":-2481,\"y\":2088,\"turn\":-8843},{\"x\":-2515,\"y\":2134,\"turn\":-8872},{\"x\":-2550,\"y\":2180,\"turn\":-8899},{\"x\":-2585,\"y\":2225,\"turn\":-8925}]},\"abandoned\":[],\"trail\":[{\"x\":0,\"y\":0,\"turn\":0},{\"x\":0,\"y\":60,\"turn\":0},{\"x\":0,\"y\":100,\"turn\":0}],\"is_hinted\":true}"
 },
 "session": {
  "visit": "{\"tries\":{\"season\":1,\"antlers\":218808557,\"easing\":15,\"escape\":[0,0,0,-18,-33,-41,-19,-29,-46,-19,-26,-48,-21,-23,-50,-22,-20,-54,-23,-16,-57,-24,-13,-59,-24,-10,-62,-25,-7,-64,-26,-5,-67,-27,-3,-68,-27,-1,-69,-28,0,-71,-28,1,-71,-29,3,-73,-30,5,-75,-29,6,-75,-30,5,-75,-29,6,-75,-30,7,-75,-29,7,-75,-29,7,-75,-29,7,-75,-29,8,-75,-29,9,-75,-29,8,-75,-29,10,-75,-28,9,-75,-29,10,-75,-28,10,-75,-28,11,-75,-28,11,-75,-28,11,-75,-28,12,-75,-27,12,-75,-28,12,-75,-27,13,-75,-27,13,-75,-27,14,-75,-27,14,-75,-26,14,-75,-27,14,-75,-26,15,-75,-26,15,-75,-26,16,-75,-25,16,-75,-26,16,-75,-25,17,-75,-25,17,-75,-24,17,-75,-25,17,-75,-24,18,-75,-24,18,-75,-24,19,-75,-23,19,-75,-24,19,-75,-23,19,-75,-22,20,-75,-23,20,-75,-22,20,-75,-22,21,-75,-22,21,-75,-21,21,-75,-21,21,-75,-21,22,-75,-21,22,-75,-20,22,-75,-20,23,-75,-20,22,-75,-19,23,-75,-19,24,-75,-19,23,-75,-19,24,-75,-18,24,-75,-18,24,-75,-17,25,-75,-17,24,-75,-17,25,-75,-17,25,-75,-16,26,-75,-16,25,-75,-16,26,-75,-15,26,-75,-15,26,-75,-14,27,-75,-14,26,-75,-14,27,-75,-14,27,-75,-13,27,-75,-13,27,-75,-12,28,-75,-12,27,-75,-12,28,-75,-11,28,-75,-11,28,-75,-11,28,-75,-10,28,-75,-10,29,-75,-9,28,-75,-10,29,-75,-8,29,-75,-9,29,-75,-8,29,-75,-7,29,-75,-7,29,-75,-7,29,-75,-7,30,-75,-6,29,-75,-5,30,-75,-6,29,-75,-5,30,-75,-4,30,-75,-4,30,-75,-4,30,-75,-7,33,-71,-9,34,-68,-11,35,-65,-14,36,-60,-17,38,-56,-21,39,-51,-23,41,-46,-26,42,-42,-28,42,-38,-29,43,-36,-30,43,-34,-29,42,-33],\"is_hinted\":false,\"trail\":[0,0,0,0,40,0],\"abandoned\":[]},\"is_repeat\":true,\"is_free\":false}"
 }
}
