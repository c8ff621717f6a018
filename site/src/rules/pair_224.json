{"season":1,"loose":{"tines":[{"season":1,"limbs":[{"base":{"x":-1150,"y":2350,"radius":150},"tip":{"x":-1362,"y":2222,"radius":150}},{"base":{"x":-1362,"y":2222,"radius":150},"tip":{"x":-1558,"y":2070,"radius":149}},{"base":{"x":-1558,"y":2070,"radius":149},"tip":{"x":-1738,"y":1900,"radius":148}},{"base":{"x":-1738,"y":1900,"radius":148},"tip":{"x":-1908,"y":1720,"radius":147}},{"base":{"x":-1908,"y":1720,"radius":147},"tip":{"x":-2073,"y":1536,"radius":145}},{"base":{"x":-2073,"y":1536,"radius":145},"tip":{"x":-2237,"y":1350,"radius":143}},{"base":{"x":-2237,"y":1350,"radius":143},"tip":{"x":-2399,"y":1162,"radius":140}},{"base":{"x":-2399,"y":1162,"radius":140},"tip":{"x":-2553,"y":968,"radius":137}},{"base":{"x":-2553,"y":968,"radius":137},"tip":{"x":-2692,"y":763,"radius":134}},{"base":{"x":-2692,"y":763,"radius":134},"tip":{"x":-2809,"y":545,"radius":130}},{"base":{"x":-2809,"y":545,"radius":130},"tip":{"x":-2898,"y":314,"radius":126}},{"base":{"x":-2898,"y":314,"radius":126},"tip":{"x":-2961,"y":74,"radius":122}},{"base":{"x":-2961,"y":74,"radius":122},"tip":{"x":-3004,"y":-170,"radius":117}},{"base":{"x":-3004,"y":-170,"radius":117},"tip":{"x":-3034,"y":-415,"radius":111}},{"base":{"x":-3034,"y":-415,"radius":111},"tip":{"x":-3061,"y":-662,"radius":106}},{"base":{"x":-3061,"y":-662,"radius":106},"tip":{"x":-3085,"y":-908,"radius":100}},{"base":{"x":-3085,"y":-908,"radius":100},"tip":{"x":-3105,"y":-1155,"radius":93}},{"base":{"x":-3105,"y":-1155,"radius":93},"tip":{"x":-3112,"y":-1403,"radius":86}},{"base":{"x":-3112,"y":-1403,"radius":86},"tip":{"x":-3098,"y":-1650,"radius":79}},{"base":{"x":-3098,"y":-1650,"radius":79},"tip":{"x":-3056,"y":-1894,"radius":71}},{"base":{"x":-3056,"y":-1894,"radius":71},"tip":{"x":-2983,"y":-2130,"radius":63}},{"base":{"x":-2983,"y":-2130,"radius":63},"tip":{"x":-2882,"y":-2357,"radius":55}},{"base":{"x":-2882,"y":-2357,"radius":55},"tip":{"x":-2761,"y":-2573,"radius":46}},{"base":{"x":-2761,"y":-2573,"radius":46},"tip":{"x":-2624,"y":-2779,"radius":37}},{"base":{"x":-2624,"y":-2779,"radius":37},"tip":{"x":-2469,"y":-2972,"radius":27}},{"base":{"x":-2469,"y":-2972,"radius":27},"tip":{"x":-2286,"y":-3139,"radius":17}}]},{"season":1,"limbs":[{"base":{"x":-1411,"y":2184,"radius":98},"tip":{"x":-1444,"y":1991,"radius":98}},{"base":{"x":-1444,"y":1991,"radius":98},"tip":{"x":-1430,"y":1795,"radius":97}},{"base":{"x":-1430,"y":1795,"radius":97},"tip":{"x":-1383,"y":1605,"radius":95}},{"base":{"x":-1383,"y":1605,"radius":95},"tip":{"x":-1307,"y":1425,"radius":94}},{"base":{"x":-1307,"y":1425,"radius":94},"tip":{"x":-1208,"y":1256,"radius":91}},{"base":{"x":-1208,"y":1256,"radius":91},"tip":{"x":-1084,"y":1104,"radius":88}},{"base":{"x":-1084,"y":1104,"radius":88},"tip":{"x":-936,"y":975,"radius":84}},{"base":{"x":-936,"y":975,"radius":84},"tip":{"x":-767,"y":876,"radius":80}},{"base":{"x":-767,"y":876,"radius":80},"tip":{"x":-583,"y":810,"radius":75}},{"base":{"x":-583,"y":810,"radius":75},"tip":{"x":-389,"y":780,"radius":70}},{"base":{"x":-389,"y":780,"radius":70},"tip":{"x":-193,"y":784,"radius":64}},{"base":{"x":-193,"y":784,"radius":64},"tip":{"x":0,"y":818,"radius":58}},{"base":{"x":0,"y":818,"radius":58},"tip":{"x":187,"y":876,"radius":51}},{"base":{"x":187,"y":876,"radius":51},"tip":{"x":366,"y":955,"radius":43}},{"base":{"x":366,"y":955,"radius":43},"tip":{"x":535,"y":1054,"radius":35}},{"base":{"x":535,"y":1054,"radius":35},"tip":{"x":690,"y":1175,"radius":26}},{"base":{"x":690,"y":1175,"radius":26},"tip":{"x":820,"y":1321,"radius":17}}]},{"season":1,"limbs":[{"base":{"x":-2623,"y":866,"radius":90},"tip":{"x":-2563,"y":634,"radius":90}},{"base":{"x":-2563,"y":634,"radius":90},"tip":{"x":-2460,"y":419,"radius":90}},{"base":{"x":-2460,"y":419,"radius":90},"tip":{"x":-2335,"y":215,"radius":89}},{"base":{"x":-2335,"y":215,"radius":89},"tip":{"x":-2196,"y":21,"radius":88}},{"base":{"x":-2196,"y":21,"radius":88},"tip":{"x":-2044,"y":-163,"radius":87}},{"base":{"x":-2044,"y":-163,"radius":87},"tip":{"x":-1874,"y":-331,"radius":86}},{"base":{"x":-1874,"y":-331,"radius":86},"tip":{"x":-1685,"y":-477,"radius":85}},{"base":{"x":-1685,"y":-477,"radius":85},"tip":{"x":-1477,"y":-595,"radius":83}},{"base":{"x":-1477,"y":-595,"radius":83},"tip":{"x":-1256,"y":-685,"radius":81}},{"base":{"x":-1256,"y":-685,"radius":81},"tip":{"x":-1027,"y":-751,"radius":79}},{"base":{"x":-1027,"y":-751,"radius":79},"tip":{"x":-793,"y":-801,"radius":77}},{"base":{"x":-793,"y":-801,"radius":77},"tip":{"x":-558,"y":-843,"radius":74}},{"base":{"x":-558,"y":-843,"radius":74},"tip":{"x":-322,"y":-882,"radius":72}},{"base":{"x":-322,"y":-882,"radius":72},"tip":{"x":-86,"y":-918,"radius":69}},{"base":{"x":-86,"y":-918,"radius":69},"tip":{"x":151,"y":-943,"radius":66}},{"base":{"x":151,"y":-943,"radius":66},"tip":{"x":390,"y":-949,"radius":62}},{"base":{"x":390,"y":-949,"radius":62},"tip":{"x":628,"y":-929,"radius":59}},{"base":{"x":628,"y":-929,"radius":59},"tip":{"x":861,"y":-876,"radius":55}},{"base":{"x":861,"y":-876,"radius":55},"tip":{"x":1085,"y":-794,"radius":51}},{"base":{"x":1085,"y":-794,"radius":51},"tip":{"x":1298,"y":-686,"radius":47}},{"base":{"x":1298,"y":-686,"radius":47},"tip":{"x":1502,"y":-562,"radius":42}},{"base":{"x":1502,"y":-562,"radius":42},"tip":{"x":1699,"y":-427,"radius":38}},{"base":{"x":1699,"y":-427,"radius":38},"tip":{"x":1889,"y":-281,"radius":33}},{"base":{"x":1889,"y":-281,"radius":33},"tip":{"x":2064,"y":-120,"radius":28}},{"base":{"x":2064,"y":-120,"radius":28},"tip":{"x":2209,"y":71,"radius":23}},{"base":{"x":2209,"y":71,"radius":23},"tip":{"x":2282,"y":298,"radius":17}}]},{"season":1,"limbs":[{"base":{"x":-3030,"y":-383,"radius":90},"tip":{"x":-3225,"y":-455,"radius":88}},{"base":{"x":-3225,"y":-455,"radius":88},"tip":{"x":-3412,"y":-547,"radius":82}},{"base":{"x":-3412,"y":-547,"radius":82},"tip":{"x":-3589,"y":-656,"radius":72}},{"base":{"x":-3589,"y":-656,"radius":72},"tip":{"x":-3754,"y":-783,"radius":58}},{"base":{"x":-3754,"y":-783,"radius":58},"tip":{"x":-3906,"y":-925,"radius":39}},{"base":{"x":-3906,"y":-925,"radius":39},"tip":{"x":-4043,"y":-1082,"radius":17}}]},{"season":1,"limbs":[{"base":{"x":-2458,"y":1088,"radius":90},"tip":{"x":-2683,"y":1071,"radius":87}},{"base":{"x":-2683,"y":1071,"radius":87},"tip":{"x":-2905,"y":1023,"radius":78}},{"base":{"x":-2905,"y":1023,"radius":78},"tip":{"x":-3118,"y":947,"radius":64}},{"base":{"x":-3118,"y":947,"radius":64},"tip":{"x":-3319,"y":843,"radius":43}},{"base":{"x":-3319,"y":843,"radius":43},"tip":{"x":-3504,"y":713,"radius":17}}]},{"season":1,"limbs":[{"base":{"x":-1004,"y":-756,"radius":62},"tip":{"x":-995,"y":-635,"radius":57}},{"base":{"x":-995,"y":-635,"radius":57},"tip":{"x":-966,"y":-517,"radius":42}},{"base":{"x":-966,"y":-517,"radius":42},"tip":{"x":-917,"y":-405,"radius":17}}]}]},"fixed":{"tines":[{"season":1,"limbs":[{"base":{"x":1150,"y":2350,"radius":150},"tip":{"x":1360,"y":2222,"radius":150}},{"base":{"x":1360,"y":2222,"radius":150},"tip":{"x":1556,"y":2074,"radius":149}},{"base":{"x":1556,"y":2074,"radius":149},"tip":{"x":1734,"y":1904,"radius":148}},{"base":{"x":1734,"y":1904,"radius":148},"tip":{"x":1893,"y":1716,"radius":147}},{"base":{"x":1893,"y":1716,"radius":147},"tip":{"x":2036,"y":1516,"radius":145}},{"base":{"x":2036,"y":1516,"radius":145},"tip":{"x":2170,"y":1309,"radius":143}},{"base":{"x":2170,"y":1309,"radius":143},"tip":{"x":2301,"y":1101,"radius":140}},{"base":{"x":2301,"y":1101,"radius":140},"tip":{"x":2431,"y":892,"radius":137}},{"base":{"x":2431,"y":892,"radius":137},"tip":{"x":2559,"y":682,"radius":134}},{"base":{"x":2559,"y":682,"radius":134},"tip":{"x":2679,"y":467,"radius":130}},{"base":{"x":2679,"y":467,"radius":130},"tip":{"x":2782,"y":244,"radius":126}},{"base":{"x":2782,"y":244,"radius":126},"tip":{"x":2860,"y":10,"radius":122}},{"base":{"x":2860,"y":10,"radius":122},"tip":{"x":2911,"y":-230,"radius":117}},{"base":{"x":2911,"y":-230,"radius":117},"tip":{"x":2938,"y":-475,"radius":111}},{"base":{"x":2938,"y":-475,"radius":111},"tip":{"x":2946,"y":-721,"radius":106}},{"base":{"x":2946,"y":-721,"radius":106},"tip":{"x":2946,"y":-967,"radius":100}},{"base":{"x":2946,"y":-967,"radius":100},"tip":{"x":2943,"y":-1213,"radius":93}},{"base":{"x":2943,"y":-1213,"radius":93},"tip":{"x":2939,"y":-1459,"radius":86}},{"base":{"x":2939,"y":-1459,"radius":86},"tip":{"x":2931,"y":-1705,"radius":79}},{"base":{"x":2931,"y":-1705,"radius":79},"tip":{"x":2909,"y":-1950,"radius":71}},{"base":{"x":2909,"y":-1950,"radius":71},"tip":{"x":2865,"y":-2192,"radius":63}},{"base":{"x":2865,"y":-2192,"radius":63},"tip":{"x":2792,"y":-2427,"radius":55}},{"base":{"x":2792,"y":-2427,"radius":55},"tip":{"x":2686,"y":-2649,"radius":46}},{"base":{"x":2686,"y":-2649,"radius":46},"tip":{"x":2549,"y":-2853,"radius":37}},{"base":{"x":2549,"y":-2853,"radius":37},"tip":{"x":2380,"y":-3032,"radius":27}},{"base":{"x":2380,"y":-3032,"radius":27},"tip":{"x":2177,"y":-3171,"radius":17}}]},{"season":1,"limbs":[{"base":{"x":2000,"y":1566,"radius":94},"tip":{"x":1982,"y":1376,"radius":94}},{"base":{"x":1982,"y":1376,"radius":94},"tip":{"x":1925,"y":1193,"radius":94}},{"base":{"x":1925,"y":1193,"radius":94},"tip":{"x":1843,"y":1021,"radius":93}},{"base":{"x":1843,"y":1021,"radius":93},"tip":{"x":1746,"y":856,"radius":92}},{"base":{"x":1746,"y":856,"radius":92},"tip":{"x":1638,"y":698,"radius":91}},{"base":{"x":1638,"y":698,"radius":91},"tip":{"x":1519,"y":548,"radius":90}},{"base":{"x":1519,"y":548,"radius":90},"tip":{"x":1390,"y":408,"radius":88}},{"base":{"x":1390,"y":408,"radius":88},"tip":{"x":1247,"y":281,"radius":86}},{"base":{"x":1247,"y":281,"radius":86},"tip":{"x":1091,"y":171,"radius":84}},{"base":{"x":1091,"y":171,"radius":84},"tip":{"x":921,"y":82,"radius":82}},{"base":{"x":921,"y":82,"radius":82},"tip":{"x":742,"y":16,"radius":79}},{"base":{"x":742,"y":16,"radius":79},"tip":{"x":556,"y":-27,"radius":76}},{"base":{"x":556,"y":-27,"radius":76},"tip":{"x":366,"y":-51,"radius":73}},{"base":{"x":366,"y":-51,"radius":73},"tip":{"x":175,"y":-59,"radius":70}},{"base":{"x":175,"y":-59,"radius":70},"tip":{"x":-16,"y":-56,"radius":66}},{"base":{"x":-16,"y":-56,"radius":66},"tip":{"x":-207,"y":-46,"radius":62}},{"base":{"x":-207,"y":-46,"radius":62},"tip":{"x":-398,"y":-29,"radius":58}},{"base":{"x":-398,"y":-29,"radius":58},"tip":{"x":-587,"y":-5,"radius":54}},{"base":{"x":-587,"y":-5,"radius":54},"tip":{"x":-775,"y":30,"radius":50}},{"base":{"x":-775,"y":30,"radius":50},"tip":{"x":-959,"y":81,"radius":45}},{"base":{"x":-959,"y":81,"radius":45},"tip":{"x":-1137,"y":153,"radius":40}},{"base":{"x":-1137,"y":153,"radius":40},"tip":{"x":-1301,"y":251,"radius":34}},{"base":{"x":-1301,"y":251,"radius":34},"tip":{"x":-1445,"y":377,"radius":29}},{"base":{"x":-1445,"y":377,"radius":29},"tip":{"x":-1558,"y":531,"radius":23}},{"base":{"x":-1558,"y":531,"radius":23},"tip":{"x":-1629,"y":708,"radius":17}}]},{"season":1,"limbs":[{"base":{"x":2911,"y":-230,"radius":86},"tip":{"x":2817,"y":-448,"radius":86}},{"base":{"x":2817,"y":-448,"radius":86},"tip":{"x":2669,"y":-633,"radius":86}},{"base":{"x":2669,"y":-633,"radius":86},"tip":{"x":2492,"y":-792,"radius":85}},{"base":{"x":2492,"y":-792,"radius":85},"tip":{"x":2303,"y":-935,"radius":84}},{"base":{"x":2303,"y":-935,"radius":84},"tip":{"x":2109,"y":-1072,"radius":83}},{"base":{"x":2109,"y":-1072,"radius":83},"tip":{"x":1913,"y":-1206,"radius":82}},{"base":{"x":1913,"y":-1206,"radius":82},"tip":{"x":1714,"y":-1335,"radius":81}},{"base":{"x":1714,"y":-1335,"radius":81},"tip":{"x":1509,"y":-1455,"radius":79}},{"base":{"x":1509,"y":-1455,"radius":79},"tip":{"x":1295,"y":-1558,"radius":78}},{"base":{"x":1295,"y":-1558,"radius":78},"tip":{"x":1071,"y":-1637,"radius":76}},{"base":{"x":1071,"y":-1637,"radius":76},"tip":{"x":840,"y":-1689,"radius":74}},{"base":{"x":840,"y":-1689,"radius":74},"tip":{"x":604,"y":-1715,"radius":71}},{"base":{"x":604,"y":-1715,"radius":71},"tip":{"x":366,"y":-1724,"radius":69}},{"base":{"x":366,"y":-1724,"radius":69},"tip":{"x":129,"y":-1723,"radius":66}},{"base":{"x":129,"y":-1723,"radius":66},"tip":{"x":-108,"y":-1721,"radius":63}},{"base":{"x":-108,"y":-1721,"radius":63},"tip":{"x":-346,"y":-1720,"radius":60}},{"base":{"x":-346,"y":-1720,"radius":60},"tip":{"x":-583,"y":-1716,"radius":57}},{"base":{"x":-583,"y":-1716,"radius":57},"tip":{"x":-820,"y":-1704,"radius":53}},{"base":{"x":-820,"y":-1704,"radius":53},"tip":{"x":-1056,"y":-1674,"radius":49}},{"base":{"x":-1056,"y":-1674,"radius":49},"tip":{"x":-1286,"y":-1619,"radius":45}},{"base":{"x":-1286,"y":-1619,"radius":45},"tip":{"x":-1509,"y":-1536,"radius":41}},{"base":{"x":-1509,"y":-1536,"radius":41},"tip":{"x":-1721,"y":-1430,"radius":37}},{"base":{"x":-1721,"y":-1430,"radius":37},"tip":{"x":-1924,"y":-1306,"radius":32}},{"base":{"x":-1924,"y":-1306,"radius":32},"tip":{"x":-2120,"y":-1172,"radius":27}},{"base":{"x":-2120,"y":-1172,"radius":27},"tip":{"x":-2312,"y":-1033,"radius":22}},{"base":{"x":-2312,"y":-1033,"radius":22},"tip":{"x":-2501,"y":-889,"radius":17}}]},{"season":1,"limbs":[{"base":{"x":2918,"y":-1854,"radius":70},"tip":{"x":3108,"y":-1983,"radius":67}},{"base":{"x":3108,"y":-1983,"radius":67},"tip":{"x":3273,"y":-2144,"radius":57}},{"base":{"x":3273,"y":-2144,"radius":57},"tip":{"x":3407,"y":-2331,"radius":40}},{"base":{"x":3407,"y":-2331,"radius":40},"tip":{"x":3506,"y":-2539,"radius":17}}]},{"season":1,"limbs":[{"base":{"x":2555,"y":-2844,"radius":36},"tip":{"x":2610,"y":-3056,"radius":33}},{"base":{"x":2610,"y":-3056,"radius":33},"tip":{"x":2640,"y":-3272,"radius":27}},{"base":{"x":2640,"y":-3272,"radius":27},"tip":{"x":2644,"y":-3491,"radius":17}}]},{"season":1,"limbs":[{"base":{"x":-1103,"y":139,"radius":41},"tip":{"x":-1134,"y":-56,"radius":38}},{"base":{"x":-1134,"y":-56,"radius":38},"tip":{"x":-1190,"y":-245,"radius":30}},{"base":{"x":-1190,"y":-245,"radius":30},"tip":{"x":-1272,"y":-424,"radius":17}}]}]},"easing":21,"escape":[{"x":0,"y":0,"turn":0},{"x":-14,"y":-40,"turn":-31},{"x":-29,"y":-76,"turn":-67},{"x":-45,"y":-109,"turn":-106},{"x":-63,"y":-138,"turn":-149},{"x":-82,"y":-163,"turn":-196},{"x":-102,"y":-185,"turn":-247},{"x":-124,"y":-203,"turn":-302},{"x":-147,"y":-217,"turn":-360},{"x":-171,"y":-227,"turn":-421},{"x":-196,"y":-235,"turn":-485},{"x":-222,"y":-240,"turn":-551},{"x":-249,"y":-243,"turn":-618},{"x":-276,"y":-245,"turn":-687},{"x":-303,"y":-246,"turn":-756},{"x":-331,"y":-245,"turn":-827},{"x":-360,"y":-242,"turn":-900},{"x":-390,"y":-237,"turn":-975},{"x":-419,"y":-231,"turn":-1050},{"x":-449,"y":-226,"turn":-1125},{"x":-478,"y":-220,"turn":-1200},{"x":-508,"y":-213,"turn":-1275},{"x":-537,"y":-206,"turn":-1350},{"x":-566,"y":-199,"turn":-1425},{"x":-595,"y":-192,"turn":-1500},{"x":-624,"y":-184,"turn":-1575},{"x":-653,"y":-175,"turn":-1650},{"x":-682,"y":-167,"turn":-1725},{"x":-711,"y":-157,"turn":-1800},{"x":-739,"y":-148,"turn":-1875},{"x":-768,"y":-138,"turn":-1950},{"x":-796,"y":-128,"turn":-2025},{"x":-824,"y":-117,"turn":-2100},{"x":-852,"y":-106,"turn":-2175},{"x":-880,"y":-95,"turn":-2250},{"x":-908,"y":-83,"turn":-2325},{"x":-935,"y":-71,"turn":-2400},{"x":-963,"y":-59,"turn":-2475},{"x":-990,"y":-46,"turn":-2550},{"x":-1017,"y":-33,"turn":-2625},{"x":-1044,"y":-19,"turn":-2700},{"x":-1071,"y":-5,"turn":-2775},{"x":-1097,"y":9,"turn":-2850},{"x":-1124,"y":23,"turn":-2925},{"x":-1150,"y":38,"turn":-3000},{"x":-1176,"y":53,"turn":-3075},{"x":-1202,"y":69,"turn":-3150},{"x":-1227,"y":85,"turn":-3225},{"x":-1253,"y":101,"turn":-3300},{"x":-1278,"y":118,"turn":-3375},{"x":-1303,"y":135,"turn":-3450},{"x":-1327,"y":152,"turn":-3525},{"x":-1352,"y":169,"turn":-3600},{"x":-1376,"y":187,"turn":-3675},{"x":-1400,"y":205,"turn":-3750},{"x":-1424,"y":224,"turn":-3825},{"x":-1447,"y":243,"turn":-3900},{"x":-1471,"y":262,"turn":-3975},{"x":-1494,"y":281,"turn":-4050},{"x":-1516,"y":301,"turn":-4125},{"x":-1539,"y":321,"turn":-4200},{"x":-1561,"y":341,"turn":-4275},{"x":-1583,"y":362,"turn":-4350},{"x":-1605,"y":383,"turn":-4425},{"x":-1626,"y":404,"turn":-4500},{"x":-1647,"y":425,"turn":-4575},{"x":-1668,"y":447,"turn":-4650},{"x":-1689,"y":469,"turn":-4725},{"x":-1709,"y":491,"turn":-4800},{"x":-1729,"y":514,"turn":-4875},{"x":-1749,"y":536,"turn":-4950},{"x":-1768,"y":559,"turn":-5025},{"x":-1787,"y":583,"turn":-5100},{"x":-1806,"y":606,"turn":-5175},{"x":-1825,"y":630,"turn":-5250},{"x":-1843,"y":654,"turn":-5325},{"x":-1861,"y":678,"turn":-5400},{"x":-1878,"y":703,"turn":-5475},{"x":-1895,"y":727,"turn":-5550},{"x":-1912,"y":752,"turn":-5625},{"x":-1929,"y":777,"turn":-5700},{"x":-1945,"y":803,"turn":-5775},{"x":-1961,"y":828,"turn":-5850},{"x":-1977,"y":854,"turn":-5925},{"x":-1992,"y":880,"turn":-6000},{"x":-2007,"y":906,"turn":-6075},{"x":-2021,"y":933,"turn":-6150},{"x":-2035,"y":959,"turn":-6225},{"x":-2049,"y":986,"turn":-6300},{"x":-2063,"y":1013,"turn":-6375},{"x":-2076,"y":1040,"turn":-6450},{"x":-2089,"y":1067,"turn":-6525},{"x":-2101,"y":1095,"turn":-6600},{"x":-2113,"y":1122,"turn":-6675},{"x":-2125,"y":1150,"turn":-6750},{"x":-2136,"y":1178,"turn":-6825},{"x":-2147,"y":1206,"turn":-6900},{"x":-2158,"y":1234,"turn":-6975},{"x":-2168,"y":1262,"turn":-7050},{"x":-2178,"y":1291,"turn":-7125},{"x":-2187,"y":1319,"turn":-7200},{"x":-2197,"y":1348,"turn":-7275},{"x":-2205,"y":1377,"turn":-7350},{"x":-2214,"y":1406,"turn":-7425},{"x":-2222,"y":1435,"turn":-7500},{"x":-2229,"y":1464,"turn":-7575},{"x":-2236,"y":1493,"turn":-7650},{"x":-2243,"y":1522,"turn":-7725},{"x":-2250,"y":1552,"turn":-7800},{"x":-2256,"y":1581,"turn":-7875},{"x":-2261,"y":1611,"turn":-7950},{"x":-2267,"y":1640,"turn":-8025},{"x":-2272,"y":1670,"turn":-8100},{"x":-2276,"y":1700,"turn":-8175},{"x":-2280,"y":1730,"turn":-8250},{"x":-2286,"y":1761,"turn":-8324},{"x":-2293,"y":1793,"turn":-8395},{"x":-2303,"y":1825,"turn":-8463},{"x":-2315,"y":1858,"turn":-8528},{"x":-2331,"y":1892,"turn":-8588},{"x":-2351,"y":1927,"turn":-8643},{"x":-2375,"y":1963,"turn":-8693},{"x":-2404,"y":2000,"turn":-8738},{"x":-2436,"y":2037,"turn":-8777},{"x":-2472,"y":2075,"turn":-8812},{"x":-2509,"y":2114,"turn":-8844},{"x":-2548,"y":2153,"turn":-8873},{"x":-2589,"y":2192,"turn":-8899},{"x":-2630,"y":2230,"turn":-8925}]}
