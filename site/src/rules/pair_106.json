{"season":15,"loose":{"tines":[{"season":1,"limbs":[{"base":{"x":-1150,"y":2350,"radius":150},"tip":{"x":-1348,"y":2198,"radius":150}},{"base":{"x":-1348,"y":2198,"radius":150},"tip":{"x":-1543,"y":2043,"radius":149}},{"base":{"x":-1543,"y":2043,"radius":149},"tip":{"x":-1736,"y":1886,"radius":148}},{"base":{"x":-1736,"y":1886,"radius":148},"tip":{"x":-1927,"y":1725,"radius":147}},{"base":{"x":-1927,"y":1725,"radius":147},"tip":{"x":-2109,"y":1555,"radius":145}},{"base":{"x":-2109,"y":1555,"radius":145},"tip":{"x":-2275,"y":1369,"radius":143}},{"base":{"x":-2275,"y":1369,"radius":143},"tip":{"x":-2419,"y":1166,"radius":140}},{"base":{"x":-2419,"y":1166,"radius":140},"tip":{"x":-2537,"y":946,"radius":137}},{"base":{"x":-2537,"y":946,"radius":137},"tip":{"x":-2631,"y":715,"radius":134}},{"base":{"x":-2631,"y":715,"radius":134},"tip":{"x":-2708,"y":478,"radius":130}},{"base":{"x":-2708,"y":478,"radius":130},"tip":{"x":-2775,"y":238,"radius":126}},{"base":{"x":-2775,"y":238,"radius":126},"tip":{"x":-2839,"y":-3,"radius":122}},{"base":{"x":-2839,"y":-3,"radius":122},"tip":{"x":-2901,"y":-244,"radius":117}},{"base":{"x":-2901,"y":-244,"radius":117},"tip":{"x":-2956,"y":-487,"radius":111}},{"base":{"x":-2956,"y":-487,"radius":111},"tip":{"x":-2995,"y":-734,"radius":106}},{"base":{"x":-2995,"y":-734,"radius":106},"tip":{"x":-3009,"y":-982,"radius":100}},{"base":{"x":-3009,"y":-982,"radius":100},"tip":{"x":-2993,"y":-1231,"radius":93}},{"base":{"x":-2993,"y":-1231,"radius":93},"tip":{"x":-2947,"y":-1476,"radius":86}},{"base":{"x":-2947,"y":-1476,"radius":86},"tip":{"x":-2878,"y":-1716,"radius":79}},{"base":{"x":-2878,"y":-1716,"radius":79},"tip":{"x":-2793,"y":-1950,"radius":71}},{"base":{"x":-2793,"y":-1950,"radius":71},"tip":{"x":-2701,"y":-2182,"radius":63}},{"base":{"x":-2701,"y":-2182,"radius":63},"tip":{"x":-2605,"y":-2412,"radius":55}},{"base":{"x":-2605,"y":-2412,"radius":55},"tip":{"x":-2501,"y":-2638,"radius":46}},{"base":{"x":-2501,"y":-2638,"radius":46},"tip":{"x":-2380,"y":-2856,"radius":37}},{"base":{"x":-2380,"y":-2856,"radius":37},"tip":{"x":-2228,"y":-3054,"radius":27}},{"base":{"x":-2228,"y":-3054,"radius":27},"tip":{"x":-2033,"y":-3208,"radius":17}}]},{"season":1,"limbs":[{"base":{"x":-1397,"y":2159,"radius":98},"tip":{"x":-1445,"y":1968,"radius":98}},{"base":{"x":-1445,"y":1968,"radius":98},"tip":{"x":-1447,"y":1771,"radius":97}},{"base":{"x":-1447,"y":1771,"radius":97},"tip":{"x":-1409,"y":1577,"radius":95}},{"base":{"x":-1409,"y":1577,"radius":95},"tip":{"x":-1335,"y":1394,"radius":94}},{"base":{"x":-1335,"y":1394,"radius":94},"tip":{"x":-1227,"y":1229,"radius":91}},{"base":{"x":-1227,"y":1229,"radius":91},"tip":{"x":-1087,"y":1089,"radius":88}},{"base":{"x":-1087,"y":1089,"radius":88},"tip":{"x":-923,"y":980,"radius":84}},{"base":{"x":-923,"y":980,"radius":84},"tip":{"x":-740,"y":905,"radius":80}},{"base":{"x":-740,"y":905,"radius":80},"tip":{"x":-547,"y":863,"radius":75}},{"base":{"x":-547,"y":863,"radius":75},"tip":{"x":-350,"y":850,"radius":70}},{"base":{"x":-350,"y":850,"radius":70},"tip":{"x":-153,"y":863,"radius":64}},{"base":{"x":-153,"y":863,"radius":64},"tip":{"x":41,"y":898,"radius":58}},{"base":{"x":41,"y":898,"radius":58},"tip":{"x":230,"y":956,"radius":51}},{"base":{"x":230,"y":956,"radius":51},"tip":{"x":409,"y":1039,"radius":43}},{"base":{"x":409,"y":1039,"radius":43},"tip":{"x":569,"y":1155,"radius":35}},{"base":{"x":569,"y":1155,"radius":35},"tip":{"x":692,"y":1309,"radius":26}},{"base":{"x":692,"y":1309,"radius":26},"tip":{"x":746,"y":1499,"radius":17}}]},{"season":1,"limbs":[{"base":{"x":-2584,"y":831,"radius":90},"tip":{"x":-2524,"y":611,"radius":90}},{"base":{"x":-2524,"y":611,"radius":90},"tip":{"x":-2422,"y":408,"radius":90}},{"base":{"x":-2422,"y":408,"radius":90},"tip":{"x":-2298,"y":218,"radius":89}},{"base":{"x":-2298,"y":218,"radius":89},"tip":{"x":-2162,"y":36,"radius":88}},{"base":{"x":-2162,"y":36,"radius":88},"tip":{"x":-2015,"y":-138,"radius":87}},{"base":{"x":-2015,"y":-138,"radius":87},"tip":{"x":-1856,"y":-299,"radius":86}},{"base":{"x":-1856,"y":-299,"radius":86},"tip":{"x":-1681,"y":-444,"radius":85}},{"base":{"x":-1681,"y":-444,"radius":85},"tip":{"x":-1488,"y":-565,"radius":83}},{"base":{"x":-1488,"y":-565,"radius":83},"tip":{"x":-1282,"y":-660,"radius":81}},{"base":{"x":-1282,"y":-660,"radius":81},"tip":{"x":-1066,"y":-729,"radius":79}},{"base":{"x":-1066,"y":-729,"radius":79},"tip":{"x":-844,"y":-778,"radius":77}},{"base":{"x":-844,"y":-778,"radius":77},"tip":{"x":-620,"y":-814,"radius":74}},{"base":{"x":-620,"y":-814,"radius":74},"tip":{"x":-394,"y":-844,"radius":72}},{"base":{"x":-394,"y":-844,"radius":72},"tip":{"x":-169,"y":-871,"radius":69}},{"base":{"x":-169,"y":-871,"radius":69},"tip":{"x":57,"y":-894,"radius":66}},{"base":{"x":57,"y":-894,"radius":66},"tip":{"x":284,"y":-907,"radius":62}},{"base":{"x":284,"y":-907,"radius":62},"tip":{"x":511,"y":-904,"radius":59}},{"base":{"x":511,"y":-904,"radius":59},"tip":{"x":737,"y":-877,"radius":55}},{"base":{"x":737,"y":-877,"radius":55},"tip":{"x":957,"y":-821,"radius":51}},{"base":{"x":957,"y":-821,"radius":51},"tip":{"x":1168,"y":-736,"radius":47}},{"base":{"x":1168,"y":-736,"radius":47},"tip":{"x":1368,"y":-628,"radius":42}},{"base":{"x":1368,"y":-628,"radius":42},"tip":{"x":1557,"y":-502,"radius":38}},{"base":{"x":1557,"y":-502,"radius":38},"tip":{"x":1737,"y":-364,"radius":33}},{"base":{"x":1737,"y":-364,"radius":33},"tip":{"x":1908,"y":-214,"radius":28}},{"base":{"x":1908,"y":-214,"radius":28},"tip":{"x":2063,"y":-49,"radius":23}},{"base":{"x":2063,"y":-49,"radius":23},"tip":{"x":2187,"y":142,"radius":17}}]},{"season":1,"limbs":[{"base":{"x":-2455,"y":1099,"radius":90},"tip":{"x":-2657,"y":1016,"radius":88}},{"base":{"x":-2657,"y":1016,"radius":88},"tip":{"x":-2849,"y":910,"radius":82}},{"base":{"x":-2849,"y":910,"radius":82},"tip":{"x":-3026,"y":782,"radius":72}},{"base":{"x":-3026,"y":782,"radius":72},"tip":{"x":-3186,"y":634,"radius":58}},{"base":{"x":-3186,"y":634,"radius":58},"tip":{"x":-3329,"y":467,"radius":39}},{"base":{"x":-3329,"y":467,"radius":39},"tip":{"x":-3450,"y":285,"radius":17}}]},{"season":1,"limbs":[{"base":{"x":-2858,"y":-78,"radius":90},"tip":{"x":-3039,"y":-177,"radius":89}},{"base":{"x":-3039,"y":-177,"radius":89},"tip":{"x":-3210,"y":-293,"radius":84}},{"base":{"x":-3210,"y":-293,"radius":84},"tip":{"x":-3369,"y":-424,"radius":77}},{"base":{"x":-3369,"y":-424,"radius":77},"tip":{"x":-3514,"y":-570,"radius":66}},{"base":{"x":-3514,"y":-570,"radius":66},"tip":{"x":-3646,"y":-729,"radius":53}},{"base":{"x":-3646,"y":-729,"radius":53},"tip":{"x":-3762,"y":-900,"radius":36}},{"base":{"x":-3762,"y":-900,"radius":36},"tip":{"x":-3861,"y":-1081,"radius":17}}]},{"season":1,"limbs":[{"base":{"x":486,"y":-904,"radius":56},"tip":{"x":459,"y":-767,"radius":52}},{"base":{"x":459,"y":-767,"radius":52},"tip":{"x":421,"y":-632,"radius":39}},{"base":{"x":421,"y":-632,"radius":39},"tip":{"x":373,"y":-500,"radius":17}}]},{"season":2,"limbs":[{"base":{"x":-2982,"y":-1292,"radius":82},"tip":{"x":-2858,"y":-1483,"radius":82}},{"base":{"x":-2858,"y":-1483,"radius":82},"tip":{"x":-2709,"y":-1653,"radius":82}},{"base":{"x":-2709,"y":-1653,"radius":82},"tip":{"x":-2545,"y":-1810,"radius":81}},{"base":{"x":-2545,"y":-1810,"radius":81},"tip":{"x":-2372,"y":-1956,"radius":80}},{"base":{"x":-2372,"y":-1956,"radius":80},"tip":{"x":-2189,"y":-2090,"radius":80}},{"base":{"x":-2189,"y":-2090,"radius":80},"tip":{"x":-1994,"y":-2206,"radius":79}},{"base":{"x":-1994,"y":-2206,"radius":79},"tip":{"x":-1788,"y":-2300,"radius":77}},{"base":{"x":-1788,"y":-2300,"radius":77},"tip":{"x":-1573,"y":-2370,"radius":76}},{"base":{"x":-1573,"y":-2370,"radius":76},"tip":{"x":-1352,"y":-2421,"radius":74}},{"base":{"x":-1352,"y":-2421,"radius":74},"tip":{"x":-1128,"y":-2458,"radius":72}},{"base":{"x":-1128,"y":-2458,"radius":72},"tip":{"x":-904,"y":-2489,"radius":70}},{"base":{"x":-904,"y":-2489,"radius":70},"tip":{"x":-679,"y":-2520,"radius":68}},{"base":{"x":-679,"y":-2520,"radius":68},"tip":{"x":-455,"y":-2554,"radius":66}},{"base":{"x":-455,"y":-2554,"radius":66},"tip":{"x":-231,"y":-2589,"radius":63}},{"base":{"x":-231,"y":-2589,"radius":63},"tip":{"x":-6,"y":-2619,"radius":60}},{"base":{"x":-6,"y":-2619,"radius":60},"tip":{"x":220,"y":-2636,"radius":57}},{"base":{"x":220,"y":-2636,"radius":57},"tip":{"x":446,"y":-2634,"radius":54}},{"base":{"x":446,"y":-2634,"radius":54},"tip":{"x":671,"y":-2608,"radius":51}},{"base":{"x":671,"y":-2608,"radius":51},"tip":{"x":893,"y":-2560,"radius":47}},{"base":{"x":893,"y":-2560,"radius":47},"tip":{"x":1110,"y":-2495,"radius":44}},{"base":{"x":1110,"y":-2495,"radius":44},"tip":{"x":1324,"y":-2419,"radius":40}},{"base":{"x":1324,"y":-2419,"radius":40},"tip":{"x":1536,"y":-2340,"radius":35}},{"base":{"x":1536,"y":-2340,"radius":35},"tip":{"x":1749,"y":-2262,"radius":31}},{"base":{"x":1749,"y":-2262,"radius":31},"tip":{"x":1961,"y":-2183,"radius":27}},{"base":{"x":1961,"y":-2183,"radius":27},"tip":{"x":2172,"y":-2099,"radius":22}},{"base":{"x":2172,"y":-2099,"radius":22},"tip":{"x":2376,"y":-2001,"radius":17}}]},{"season":2,"limbs":[{"base":{"x":-3727,"y":-849,"radius":39},"tip":{"x":-3699,"y":-1082,"radius":37}},{"base":{"x":-3699,"y":-1082,"radius":37},"tip":{"x":-3717,"y":-1316,"radius":29}},{"base":{"x":-3717,"y":-1316,"radius":29},"tip":{"x":-3781,"y":-1542,"radius":17}}]},{"season":2,"limbs":[{"base":{"x":-32,"y":-2615,"radius":57},"tip":{"x":4,"y":-2427,"radius":53}},{"base":{"x":4,"y":-2427,"radius":53},"tip":{"x":33,"y":-2237,"radius":39}},{"base":{"x":33,"y":-2237,"radius":39},"tip":{"x":57,"y":-2047,"radius":17}}]},{"season":3,"limbs":[{"base":{"x":-3362,"y":418,"radius":31},"tip":{"x":-3554,"y":346,"radius":30}},{"base":{"x":-3554,"y":346,"radius":30},"tip":{"x":-3726,"y":236,"radius":25}},{"base":{"x":-3726,"y":236,"radius":25},"tip":{"x":-3871,"y":92,"radius":17}}]},{"season":3,"limbs":[{"base":{"x":1646,"y":-434,"radius":34},"tip":{"x":1742,"y":-543,"radius":32}},{"base":{"x":1742,"y":-543,"radius":32},"tip":{"x":1830,"y":-660,"radius":26}},{"base":{"x":1830,"y":-660,"radius":26},"tip":{"x":1907,"y":-784,"radius":17}}]},{"season":4,"limbs":[{"base":{"x":-3701,"y":-1111,"radius":34},"tip":{"x":-3543,"y":-1240,"radius":33}},{"base":{"x":-3543,"y":-1240,"radius":33},"tip":{"x":-3400,"y":-1385,"radius":30}},{"base":{"x":-3400,"y":-1385,"radius":30},"tip":{"x":-3272,"y":-1543,"radius":25}},{"base":{"x":-3272,"y":-1543,"radius":25},"tip":{"x":-3162,"y":-1714,"radius":17}}]},{"season":5,"limbs":[{"base":{"x":-2540,"y":-2554,"radius":47},"tip":{"x":-2650,"y":-2747,"radius":44}},{"base":{"x":-2650,"y":-2747,"radius":44},"tip":{"x":-2707,"y":-2961,"radius":34}},{"base":{"x":-2707,"y":-2961,"radius":34},"tip":{"x":-2706,"y":-3183,"radius":17}}]},{"season":5,"limbs":[{"base":{"x":1368,"y":-628,"radius":40},"tip":{"x":1300,"y":-464,"radius":37}},{"base":{"x":1300,"y":-464,"radius":37},"tip":{"x":1266,"y":-291,"radius":30}},{"base":{"x":1266,"y":-291,"radius":30},"tip":{"x":1265,"y":-114,"radius":17}}]},{"season":6,"limbs":[{"base":{"x":-2376,"y":-2861,"radius":35},"tip":{"x":-2457,"y":-3047,"radius":34}},{"base":{"x":-2457,"y":-3047,"radius":34},"tip":{"x":-2517,"y":-3242,"radius":30}},{"base":{"x":-2517,"y":-3242,"radius":30},"tip":{"x":-2555,"y":-3441,"radius":25}},{"base":{"x":-2555,"y":-3441,"radius":25},"tip":{"x":-2570,"y":-3644,"radius":17}}]},{"season":6,"limbs":[{"base":{"x":984,"y":-2533,"radius":43},"tip":{"x":989,"y":-2421,"radius":41}},{"base":{"x":989,"y":-2421,"radius":41},"tip":{"x":983,"y":-2309,"radius":32}},{"base":{"x":983,"y":-2309,"radius":32},"tip":{"x":965,"y":-2199,"radius":17}}]},{"season":7,"limbs":[{"base":{"x":-3347,"y":-406,"radius":74},"tip":{"x":-3551,"y":-408,"radius":71}},{"base":{"x":-3551,"y":-408,"radius":71},"tip":{"x":-3749,"y":-458,"radius":60}},{"base":{"x":-3749,"y":-458,"radius":60},"tip":{"x":-3930,"y":-553,"radius":42}},{"base":{"x":-3930,"y":-553,"radius":42},"tip":{"x":-4084,"y":-687,"radius":17}}]},{"season":7,"limbs":[{"base":{"x":213,"y":951,"radius":49},"tip":{"x":233,"y":829,"radius":45}},{"base":{"x":233,"y":829,"radius":45},"tip":{"x":276,"y":713,"radius":35}},{"base":{"x":276,"y":713,"radius":35},"tip":{"x":339,"y":607,"radius":17}}]},{"season":8,"limbs":[{"base":{"x":-3091,"y":-212,"radius":83},"tip":{"x":-3108,"y":-450,"radius":76}},{"base":{"x":-3108,"y":-450,"radius":76},"tip":{"x":-3187,"y":-675,"radius":54}},{"base":{"x":-3187,"y":-675,"radius":54},"tip":{"x":-3322,"y":-871,"radius":17}}]},{"season":8,"limbs":[{"base":{"x":-760,"y":913,"radius":62},"tip":{"x":-763,"y":737,"radius":57}},{"base":{"x":-763,"y":737,"radius":57},"tip":{"x":-785,"y":563,"radius":42}},{"base":{"x":-785,"y":563,"radius":42},"tip":{"x":-826,"y":391,"radius":17}}]},{"season":9,"limbs":[{"base":{"x":-2685,"y":-2879,"radius":36},"tip":{"x":-2879,"y":-2952,"radius":34}},{"base":{"x":-2879,"y":-2952,"radius":34},"tip":{"x":-3045,"y":-3074,"radius":28}},{"base":{"x":-3045,"y":-3074,"radius":28},"tip":{"x":-3172,"y":-3238,"radius":17}}]},{"season":9,"limbs":[{"base":{"x":-132,"y":-875,"radius":62},"tip":{"x":-111,"y":-1018,"radius":57}},{"base":{"x":-111,"y":-1018,"radius":57},"tip":{"x":-77,"y":-1160,"radius":42}},{"base":{"x":-77,"y":-1160,"radius":42},"tip":{"x":-32,"y":-1298,"radius":17}}]},{"season":10,"limbs":[{"base":{"x":-2916,"y":-1584,"radius":79},"tip":{"x":-3024,"y":-1790,"radius":75}},{"base":{"x":-3024,"y":-1790,"radius":75},"tip":{"x":-3103,"y":-2010,"radius":63}},{"base":{"x":-3103,"y":-2010,"radius":63},"tip":{"x":-3149,"y":-2239,"radius":44}},{"base":{"x":-3149,"y":-2239,"radius":44},"tip":{"x":-3163,"y":-2471,"radius":17}}]},{"season":11,"limbs":[{"base":{"x":-3163,"y":655,"radius":57},"tip":{"x":-3159,"y":422,"radius":53}},{"base":{"x":-3159,"y":422,"radius":53},"tip":{"x":-3226,"y":198,"radius":39}},{"base":{"x":-3226,"y":198,"radius":39},"tip":{"x":-3357,"y":5,"radius":17}}]},{"season":12,"limbs":[{"base":{"x":-3634,"y":-429,"radius":63},"tip":{"x":-3765,"y":-624,"radius":58}},{"base":{"x":-3765,"y":-624,"radius":58},"tip":{"x":-3945,"y":-776,"radius":43}},{"base":{"x":-3945,"y":-776,"radius":43},"tip":{"x":-4160,"y":-872,"radius":17}}]},{"season":13,"limbs":[{"base":{"x":-3132,"y":-2152,"radius":49},"tip":{"x":-3279,"y":-2276,"radius":47}},{"base":{"x":-3279,"y":-2276,"radius":47},"tip":{"x":-3406,"y":-2420,"radius":44}},{"base":{"x":-3406,"y":-2420,"radius":44},"tip":{"x":-3511,"y":-2581,"radius":37}},{"base":{"x":-3511,"y":-2581,"radius":37},"tip":{"x":-3590,"y":-2756,"radius":28}},{"base":{"x":-3590,"y":-2756,"radius":28},"tip":{"x":-3643,"y":-2941,"radius":17}}]},{"season":14,"limbs":[{"base":{"x":-3943,"y":-564,"radius":38},"tip":{"x":-3958,"y":-785,"radius":36}},{"base":{"x":-3958,"y":-785,"radius":36},"tip":{"x":-4030,"y":-994,"radius":29}},{"base":{"x":-4030,"y":-994,"radius":29},"tip":{"x":-4153,"y":-1177,"radius":17}}]},{"season":15,"limbs":[{"base":{"x":-3350,"y":-2357,"radius":43},"tip":{"x":-3317,"y":-2544,"radius":42}},{"base":{"x":-3317,"y":-2544,"radius":42},"tip":{"x":-3310,"y":-2734,"radius":39}},{"base":{"x":-3310,"y":-2734,"radius":39},"tip":{"x":-3328,"y":-2924,"radius":34}},{"base":{"x":-3328,"y":-2924,"radius":34},"tip":{"x":-3371,"y":-3109,"radius":26}},{"base":{"x":-3371,"y":-3109,"radius":26},"tip":{"x":-3438,"y":-3287,"radius":17}}]},{"season":15,"limbs":[{"base":{"x":-1676,"y":-447,"radius":62},"tip":{"x":-1608,"y":-388,"radius":57}},{"base":{"x":-1608,"y":-388,"radius":57},"tip":{"x":-1532,"y":-340,"radius":42}},{"base":{"x":-1532,"y":-340,"radius":42},"tip":{"x":-1448,"y":-305,"radius":17}}]}]},"fixed":{"tines":[{"season":1,"limbs":[{"base":{"x":1150,"y":2350,"radius":150},"tip":{"x":1362,"y":2227,"radius":150}},{"base":{"x":1362,"y":2227,"radius":150},"tip":{"x":1559,"y":2082,"radius":149}},{"base":{"x":1559,"y":2082,"radius":149},"tip":{"x":1737,"y":1914,"radius":148}},{"base":{"x":1737,"y":1914,"radius":148},"tip":{"x":1896,"y":1728,"radius":147}},{"base":{"x":1896,"y":1728,"radius":147},"tip":{"x":2040,"y":1530,"radius":145}},{"base":{"x":2040,"y":1530,"radius":145},"tip":{"x":2177,"y":1327,"radius":143}},{"base":{"x":2177,"y":1327,"radius":143},"tip":{"x":2310,"y":1122,"radius":140}},{"base":{"x":2310,"y":1122,"radius":140},"tip":{"x":2443,"y":916,"radius":137}},{"base":{"x":2443,"y":916,"radius":137},"tip":{"x":2570,"y":707,"radius":134}},{"base":{"x":2570,"y":707,"radius":134},"tip":{"x":2686,"y":491,"radius":130}},{"base":{"x":2686,"y":491,"radius":130},"tip":{"x":2782,"y":266,"radius":126}},{"base":{"x":2782,"y":266,"radius":126},"tip":{"x":2852,"y":32,"radius":122}},{"base":{"x":2852,"y":32,"radius":122},"tip":{"x":2893,"y":-210,"radius":117}},{"base":{"x":2893,"y":-210,"radius":117},"tip":{"x":2910,"y":-454,"radius":111}},{"base":{"x":2910,"y":-454,"radius":111},"tip":{"x":2910,"y":-699,"radius":106}},{"base":{"x":2910,"y":-699,"radius":106},"tip":{"x":2901,"y":-943,"radius":100}},{"base":{"x":2901,"y":-943,"radius":100},"tip":{"x":2890,"y":-1188,"radius":93}},{"base":{"x":2890,"y":-1188,"radius":93},"tip":{"x":2876,"y":-1432,"radius":86}},{"base":{"x":2876,"y":-1432,"radius":86},"tip":{"x":2855,"y":-1676,"radius":79}},{"base":{"x":2855,"y":-1676,"radius":79},"tip":{"x":2819,"y":-1918,"radius":71}},{"base":{"x":2819,"y":-1918,"radius":71},"tip":{"x":2757,"y":-2155,"radius":63}},{"base":{"x":2757,"y":-2155,"radius":63},"tip":{"x":2666,"y":-2382,"radius":55}},{"base":{"x":2666,"y":-2382,"radius":55},"tip":{"x":2544,"y":-2594,"radius":46}},{"base":{"x":2544,"y":-2594,"radius":46},"tip":{"x":2393,"y":-2787,"radius":37}},{"base":{"x":2393,"y":-2787,"radius":37},"tip":{"x":2215,"y":-2955,"radius":27}},{"base":{"x":2215,"y":-2955,"radius":27},"tip":{"x":2009,"y":-3087,"radius":17}}]},{"season":1,"limbs":[{"base":{"x":1968,"y":1629,"radius":94},"tip":{"x":1966,"y":1432,"radius":94}},{"base":{"x":1966,"y":1432,"radius":94},"tip":{"x":1929,"y":1239,"radius":93}},{"base":{"x":1929,"y":1239,"radius":93},"tip":{"x":1868,"y":1052,"radius":93}},{"base":{"x":1868,"y":1052,"radius":93},"tip":{"x":1785,"y":873,"radius":92}},{"base":{"x":1785,"y":873,"radius":92},"tip":{"x":1683,"y":705,"radius":91}},{"base":{"x":1683,"y":705,"radius":91},"tip":{"x":1560,"y":551,"radius":89}},{"base":{"x":1560,"y":551,"radius":89},"tip":{"x":1417,"y":415,"radius":87}},{"base":{"x":1417,"y":415,"radius":87},"tip":{"x":1256,"y":302,"radius":85}},{"base":{"x":1256,"y":302,"radius":85},"tip":{"x":1081,"y":211,"radius":83}},{"base":{"x":1081,"y":211,"radius":83},"tip":{"x":897,"y":142,"radius":81}},{"base":{"x":897,"y":142,"radius":81},"tip":{"x":707,"y":90,"radius":78}},{"base":{"x":707,"y":90,"radius":78},"tip":{"x":514,"y":52,"radius":75}},{"base":{"x":514,"y":52,"radius":75},"tip":{"x":319,"y":22,"radius":71}},{"base":{"x":319,"y":22,"radius":71},"tip":{"x":124,"y":-1,"radius":68}},{"base":{"x":124,"y":-1,"radius":68},"tip":{"x":-73,"y":-16,"radius":64}},{"base":{"x":-73,"y":-16,"radius":64},"tip":{"x":-269,"y":-21,"radius":60}},{"base":{"x":-269,"y":-21,"radius":60},"tip":{"x":-466,"y":-10,"radius":55}},{"base":{"x":-466,"y":-10,"radius":55},"tip":{"x":-660,"y":22,"radius":51}},{"base":{"x":-660,"y":22,"radius":51},"tip":{"x":-848,"y":80,"radius":46}},{"base":{"x":-848,"y":80,"radius":46},"tip":{"x":-1025,"y":167,"radius":41}},{"base":{"x":-1025,"y":167,"radius":41},"tip":{"x":-1183,"y":284,"radius":35}},{"base":{"x":-1183,"y":284,"radius":35},"tip":{"x":-1317,"y":429,"radius":29}},{"base":{"x":-1317,"y":429,"radius":29},"tip":{"x":-1416,"y":599,"radius":23}},{"base":{"x":-1416,"y":599,"radius":23},"tip":{"x":-1466,"y":790,"radius":17}}]},{"season":1,"limbs":[{"base":{"x":2897,"y":-271,"radius":86},"tip":{"x":2805,"y":-496,"radius":86}},{"base":{"x":2805,"y":-496,"radius":86},"tip":{"x":2654,"y":-687,"radius":86}},{"base":{"x":2654,"y":-687,"radius":86},"tip":{"x":2471,"y":-847,"radius":85}},{"base":{"x":2471,"y":-847,"radius":85},"tip":{"x":2272,"y":-987,"radius":84}},{"base":{"x":2272,"y":-987,"radius":84},"tip":{"x":2067,"y":-1119,"radius":83}},{"base":{"x":2067,"y":-1119,"radius":83},"tip":{"x":1861,"y":-1248,"radius":82}},{"base":{"x":1861,"y":-1248,"radius":82},"tip":{"x":1653,"y":-1374,"radius":81}},{"base":{"x":1653,"y":-1374,"radius":81},"tip":{"x":1441,"y":-1493,"radius":79}},{"base":{"x":1441,"y":-1493,"radius":79},"tip":{"x":1221,"y":-1597,"radius":78}},{"base":{"x":1221,"y":-1597,"radius":78},"tip":{"x":992,"y":-1678,"radius":76}},{"base":{"x":992,"y":-1678,"radius":76},"tip":{"x":754,"y":-1730,"radius":74}},{"base":{"x":754,"y":-1730,"radius":74},"tip":{"x":512,"y":-1754,"radius":71}},{"base":{"x":512,"y":-1754,"radius":71},"tip":{"x":269,"y":-1758,"radius":69}},{"base":{"x":269,"y":-1758,"radius":69},"tip":{"x":26,"y":-1751,"radius":66}},{"base":{"x":26,"y":-1751,"radius":66},"tip":{"x":-218,"y":-1741,"radius":63}},{"base":{"x":-218,"y":-1741,"radius":63},"tip":{"x":-461,"y":-1731,"radius":60}},{"base":{"x":-461,"y":-1731,"radius":60},"tip":{"x":-704,"y":-1721,"radius":57}},{"base":{"x":-704,"y":-1721,"radius":57},"tip":{"x":-946,"y":-1702,"radius":53}},{"base":{"x":-946,"y":-1702,"radius":53},"tip":{"x":-1187,"y":-1666,"radius":49}},{"base":{"x":-1187,"y":-1666,"radius":49},"tip":{"x":-1422,"y":-1604,"radius":45}},{"base":{"x":-1422,"y":-1604,"radius":45},"tip":{"x":-1648,"y":-1514,"radius":41}},{"base":{"x":-1648,"y":-1514,"radius":41},"tip":{"x":-1862,"y":-1399,"radius":37}},{"base":{"x":-1862,"y":-1399,"radius":37},"tip":{"x":-2067,"y":-1267,"radius":32}},{"base":{"x":-2067,"y":-1267,"radius":32},"tip":{"x":-2265,"y":-1126,"radius":27}},{"base":{"x":-2265,"y":-1126,"radius":27},"tip":{"x":-2461,"y":-982,"radius":22}},{"base":{"x":-2461,"y":-982,"radius":22},"tip":{"x":-2656,"y":-836,"radius":17}}]},{"season":1,"limbs":[{"base":{"x":2795,"y":-2008,"radius":65},"tip":{"x":2907,"y":-2165,"radius":63}},{"base":{"x":2907,"y":-2165,"radius":63},"tip":{"x":2998,"y":-2335,"radius":57}},{"base":{"x":2998,"y":-2335,"radius":57},"tip":{"x":3066,"y":-2516,"radius":47}},{"base":{"x":3066,"y":-2516,"radius":47},"tip":{"x":3110,"y":-2703,"radius":34}},{"base":{"x":3110,"y":-2703,"radius":34},"tip":{"x":3130,"y":-2895,"radius":17}}]},{"season":1,"limbs":[{"base":{"x":2813,"y":162,"radius":90},"tip":{"x":3040,"y":73,"radius":82}},{"base":{"x":3040,"y":73,"radius":82},"tip":{"x":3238,"y":-70,"radius":58}},{"base":{"x":3238,"y":-70,"radius":58},"tip":{"x":3395,"y":-256,"radius":17}}]},{"season":1,"limbs":[{"base":{"x":-953,"y":131,"radius":43},"tip":{"x":-997,"y":-36,"radius":40}},{"base":{"x":-997,"y":-36,"radius":40},"tip":{"x":-1057,"y":-199,"radius":31}},{"base":{"x":-1057,"y":-199,"radius":31},"tip":{"x":-1132,"y":-355,"radius":17}}]},{"season":2,"limbs":[{"base":{"x":3052,"y":-2479,"radius":47},"tip":{"x":2951,"y":-2693,"radius":43}},{"base":{"x":2951,"y":-2693,"radius":43},"tip":{"x":2902,"y":-2925,"radius":33}},{"base":{"x":2902,"y":-2925,"radius":33},"tip":{"x":2908,"y":-3161,"radius":17}}]},{"season":2,"limbs":[{"base":{"x":-1789,"y":-1438,"radius":38},"tip":{"x":-1803,"y":-1597,"radius":36}},{"base":{"x":-1803,"y":-1597,"radius":36},"tip":{"x":-1844,"y":-1752,"radius":29}},{"base":{"x":-1844,"y":-1752,"radius":29},"tip":{"x":-1912,"y":-1896,"radius":17}}]},{"season":3,"limbs":[{"base":{"x":2896,"y":-1058,"radius":90},"tip":{"x":3064,"y":-1200,"radius":88}},{"base":{"x":3064,"y":-1200,"radius":88},"tip":{"x":3210,"y":-1364,"radius":82}},{"base":{"x":3210,"y":-1364,"radius":82},"tip":{"x":3332,"y":-1546,"radius":72}},{"base":{"x":3332,"y":-1546,"radius":72},"tip":{"x":3427,"y":-1745,"radius":58}},{"base":{"x":3427,"y":-1745,"radius":58},"tip":{"x":3493,"y":-1955,"radius":39}},{"base":{"x":3493,"y":-1955,"radius":39},"tip":{"x":3529,"y":-2172,"radius":17}}]},{"season":3,"limbs":[{"base":{"x":-1322,"y":-1630,"radius":47},"tip":{"x":-1223,"y":-1540,"radius":43}},{"base":{"x":-1223,"y":-1540,"radius":43},"tip":{"x":-1146,"y":-1431,"radius":33}},{"base":{"x":-1146,"y":-1431,"radius":33},"tip":{"x":-1094,"y":-1308,"radius":17}}]},{"season":4,"limbs":[{"base":{"x":2908,"y":-2897,"radius":32},"tip":{"x":2707,"y":-3035,"radius":31}},{"base":{"x":2707,"y":-3035,"radius":31},"tip":{"x":2554,"y":-3225,"radius":26}},{"base":{"x":2554,"y":-3225,"radius":26},"tip":{"x":2462,"y":-3451,"radius":17}}]},{"season":4,"limbs":[{"base":{"x":-308,"y":-1737,"radius":62},"tip":{"x":-297,"y":-1585,"radius":57}},{"base":{"x":-297,"y":-1585,"radius":57},"tip":{"x":-278,"y":-1434,"radius":42}},{"base":{"x":-278,"y":-1434,"radius":42},"tip":{"x":-251,"y":-1283,"radius":17}}]},{"season":5,"limbs":[{"base":{"x":2377,"y":1018,"radius":90},"tip":{"x":2576,"y":952,"radius":87}},{"base":{"x":2576,"y":952,"radius":87},"tip":{"x":2764,"y":860,"radius":78}},{"base":{"x":2764,"y":860,"radius":78},"tip":{"x":2940,"y":745,"radius":64}},{"base":{"x":2940,"y":745,"radius":64},"tip":{"x":3100,"y":610,"radius":43}},{"base":{"x":3100,"y":610,"radius":43},"tip":{"x":3241,"y":455,"radius":17}}]},{"season":5,"limbs":[{"base":{"x":-77,"y":-16,"radius":62},"tip":{"x":-151,"y":-114,"radius":57}},{"base":{"x":-151,"y":-114,"radius":57},"tip":{"x":-212,"y":-221,"radius":42}},{"base":{"x":-212,"y":-221,"radius":42},"tip":{"x":-256,"y":-335,"radius":17}}]},{"season":6,"limbs":[{"base":{"x":3137,"y":3,"radius":67},"tip":{"x":3312,"y":92,"radius":65}},{"base":{"x":3312,"y":92,"radius":65},"tip":{"x":3496,"y":161,"radius":61}},{"base":{"x":3496,"y":161,"radius":61},"tip":{"x":3687,"y":207,"radius":54}},{"base":{"x":3687,"y":207,"radius":54},"tip":{"x":3882,"y":232,"radius":45}},{"base":{"x":3882,"y":232,"radius":45},"tip":{"x":4078,"y":233,"radius":32}},{"base":{"x":4078,"y":233,"radius":32},"tip":{"x":4273,"y":211,"radius":17}}]},{"season":6,"limbs":[{"base":{"x":441,"y":-1755,"radius":62},"tip":{"x":376,"y":-1972,"radius":57}},{"base":{"x":376,"y":-1972,"radius":57},"tip":{"x":327,"y":-2193,"radius":42}},{"base":{"x":327,"y":-2193,"radius":42},"tip":{"x":293,"y":-2417,"radius":17}}]},{"season":7,"limbs":[{"base":{"x":3534,"y":170,"radius":57},"tip":{"x":3618,"y":317,"radius":52}},{"base":{"x":3618,"y":317,"radius":52},"tip":{"x":3739,"y":437,"radius":39}},{"base":{"x":3739,"y":437,"radius":39},"tip":{"x":3887,"y":520,"radius":17}}]},{"season":7,"limbs":[{"base":{"x":-340,"y":-17,"radius":58},"tip":{"x":-364,"y":158,"radius":54}},{"base":{"x":-364,"y":158,"radius":54},"tip":{"x":-343,"y":334,"radius":40}},{"base":{"x":-343,"y":334,"radius":40},"tip":{"x":-279,"y":499,"radius":17}}]},{"season":8,"limbs":[{"base":{"x":2871,"y":-1493,"radius":80},"tip":{"x":3038,"y":-1657,"radius":76}},{"base":{"x":3038,"y":-1657,"radius":76},"tip":{"x":3164,"y":-1855,"radius":64}},{"base":{"x":3164,"y":-1855,"radius":64},"tip":{"x":3241,"y":-2077,"radius":45}},{"base":{"x":3241,"y":-2077,"radius":45},"tip":{"x":3267,"y":-2310,"radius":17}}]},{"season":9,"limbs":[{"base":{"x":3328,"y":-1539,"radius":69},"tip":{"x":3524,"y":-1560,"radius":67}},{"base":{"x":3524,"y":-1560,"radius":67},"tip":{"x":3714,"y":-1617,"radius":60}},{"base":{"x":3714,"y":-1617,"radius":60},"tip":{"x":3890,"y":-1708,"radius":50}},{"base":{"x":3890,"y":-1708,"radius":50},"tip":{"x":4046,"y":-1830,"radius":36}},{"base":{"x":4046,"y":-1830,"radius":36},"tip":{"x":4176,"y":-1979,"radius":17}}]},{"season":10,"limbs":[{"base":{"x":3478,"y":-1906,"radius":41},"tip":{"x":3382,"y":-2091,"radius":39}},{"base":{"x":3382,"y":-2091,"radius":39},"tip":{"x":3323,"y":-2290,"radius":30}},{"base":{"x":3323,"y":-2290,"radius":30},"tip":{"x":3302,"y":-2497,"radius":17}}]},{"season":10,"limbs":[{"base":{"x":-354,"y":246,"radius":47},"tip":{"x":-412,"y":324,"radius":44}},{"base":{"x":-412,"y":324,"radius":44},"tip":{"x":-480,"y":393,"radius":34}},{"base":{"x":-480,"y":393,"radius":34},"tip":{"x":-556,"y":453,"radius":17}}]},{"season":11,"limbs":[{"base":{"x":3251,"y":-2163,"radius":33},"tip":{"x":3411,"y":-2304,"radius":31}},{"base":{"x":3411,"y":-2304,"radius":31},"tip":{"x":3533,"y":-2481,"radius":26}},{"base":{"x":3533,"y":-2481,"radius":26},"tip":{"x":3610,"y":-2681,"radius":17}}]},{"season":11,"limbs":[{"base":{"x":674,"y":84,"radius":62},"tip":{"x":613,"y":-112,"radius":57}},{"base":{"x":613,"y":-112,"radius":57},"tip":{"x":601,"y":-316,"radius":42}},{"base":{"x":601,"y":-316,"radius":42},"tip":{"x":637,"y":-517,"radius":17}}]},{"season":12,"limbs":[{"base":{"x":3960,"y":-1763,"radius":42},"tip":{"x":3964,"y":-1974,"radius":40}},{"base":{"x":3964,"y":-1974,"radius":40},"tip":{"x":3997,"y":-2183,"radius":35}},{"base":{"x":3997,"y":-2183,"radius":35},"tip":{"x":4057,"y":-2386,"radius":28}},{"base":{"x":4057,"y":-2386,"radius":28},"tip":{"x":4145,"y":-2578,"radius":17}}]},{"season":12,"limbs":[{"base":{"x":-794,"y":-1714,"radius":56},"tip":{"x":-807,"y":-1579,"radius":51}},{"base":{"x":-807,"y":-1579,"radius":51},"tip":{"x":-789,"y":-1445,"radius":38}},{"base":{"x":-789,"y":-1445,"radius":38},"tip":{"x":-743,"y":-1318,"radius":17}}]},{"season":13,"limbs":[{"base":{"x":3654,"y":-1599,"radius":59},"tip":{"x":3830,"y":-1487,"radius":54}},{"base":{"x":3830,"y":-1487,"radius":54},"tip":{"x":4025,"y":-1411,"radius":40}},{"base":{"x":4025,"y":-1411,"radius":40},"tip":{"x":4230,"y":-1375,"radius":17}}]},{"season":13,"limbs":[{"base":{"x":-1238,"y":343,"radius":33},"tip":{"x":-1199,"y":444,"radius":31}},{"base":{"x":-1199,"y":444,"radius":31},"tip":{"x":-1141,"y":535,"radius":26}},{"base":{"x":-1141,"y":535,"radius":26},"tip":{"x":-1066,"y":613,"radius":17}}]},{"season":14,"limbs":[{"base":{"x":2458,"y":-2704,"radius":39},"tip":{"x":2450,"y":-2926,"radius":36}},{"base":{"x":2450,"y":-2926,"radius":36},"tip":{"x":2383,"y":-3138,"radius":29}},{"base":{"x":2383,"y":-3138,"radius":29},"tip":{"x":2262,"y":-3326,"radius":17}}]},{"season":14,"limbs":[{"base":{"x":740,"y":-1731,"radius":62},"tip":{"x":636,"y":-1599,"radius":57}},{"base":{"x":636,"y":-1599,"radius":57},"tip":{"x":554,"y":-1452,"radius":42}},{"base":{"x":554,"y":-1452,"radius":42},"tip":{"x":496,"y":-1293,"radius":17}}]},{"season":15,"limbs":[{"base":{"x":3790,"y":220,"radius":47},"tip":{"x":3906,"y":398,"radius":43}},{"base":{"x":3906,"y":398,"radius":43},"tip":{"x":4065,"y":538,"radius":34}},{"base":{"x":4065,"y":538,"radius":34},"tip":{"x":4257,"y":630,"radius":17}}]},{"season":15,"limbs":[{"base":{"x":-1029,"y":-122,"radius":35},"tip":{"x":-1163,"y":-91,"radius":33}},{"base":{"x":-1163,"y":-91,"radius":33},"tip":{"x":-1301,"y":-80,"radius":27}},{"base":{"x":-1301,"y":-80,"radius":27},"tip":{"x":-1439,"y":-89,"radius":17}}]}]},"easing":240,"escape":[{"x":0,"y":0,"turn":0},{"x":-18,"y":21,"turn":-93},{"x":-35,"y":39,"turn":-188},{"x":-51,"y":54,"turn":-284},{"x":-67,"y":68,"turn":-379},{"x":-83,"y":79,"turn":-475},{"x":-100,"y":83,"turn":-575},{"x":-124,"y":60,"turn":-667},{"x":-147,"y":11,"turn":-729},{"x":-170,"y":-36,"turn":-793},{"x":-193,"y":-82,"turn":-857},{"x":-217,"y":-126,"turn":-923},{"x":-241,"y":-167,"turn":-992},{"x":-262,"y":-145,"turn":-1128},{"x":-260,"y":-123,"turn":-1239},{"x":-259,"y":-103,"turn":-1347},{"x":-260,"y":-84,"turn":-1453},{"x":-262,"y":-67,"turn":-1558},{"x":-265,"y":-51,"turn":-1661},{"x":-267,"y":-34,"turn":-1765},{"x":-276,"y":-24,"turn":-1864},{"x":-304,"y":-18,"turn":-1950},{"x":-332,"y":-12,"turn":-2036},{"x":-360,"y":-5,"turn":-2121},{"x":-389,"y":3,"turn":-2203},{"x":-419,"y":12,"turn":-2283},{"x":-451,"y":21,"turn":-2358},{"x":-487,"y":31,"turn":-2426},{"x":-530,"y":60,"turn":-2451},{"x":-581,"y":87,"turn":-2433},{"x":-632,"y":112,"turn":-2407},{"x":-683,"y":134,"turn":-2374},{"x":-734,"y":154,"turn":-2333},{"x":-784,"y":174,"turn":-2292},{"x":-834,"y":192,"turn":-2245},{"x":-882,"y":191,"turn":-2161},{"x":-930,"y":181,"turn":-2092},{"x":-978,"y":171,"turn":-2023},{"x":-1026,"y":159,"turn":-1957},{"x":-1075,"y":144,"turn":-1900},{"x":-1124,"y":114,"turn":-1880},{"x":-1153,"y":70,"turn":-1926},{"x":-1181,"y":25,"turn":-1972},{"x":-1209,"y":-19,"turn":-2021},{"x":-1242,"y":-49,"turn":-2096},{"x":-1271,"y":-27,"turn":-2173},{"x":-1294,"y":10,"turn":-2217},{"x":-1319,"y":46,"turn":-2260},{"x":-1345,"y":80,"turn":-2303},{"x":-1371,"y":113,"turn":-2345},{"x":-1399,"y":145,"turn":-2386},{"x":-1428,"y":176,"turn":-2426},{"x":-1463,"y":206,"turn":-2458},{"x":-1488,"y":243,"turn":-2503},{"x":-1513,"y":277,"turn":-2551},{"x":-1538,"y":308,"turn":-2602},{"x":-1562,"y":339,"turn":-2653},{"x":-1586,"y":367,"turn":-2707},{"x":-1617,"y":371,"turn":-2820},{"x":-1602,"y":380,"turn":-2947},{"x":-1587,"y":388,"turn":-3074},{"x":-1571,"y":397,"turn":-3201},{"x":-1556,"y":408,"turn":-3327},{"x":-1544,"y":428,"turn":-3454},{"x":-1531,"y":449,"turn":-3581},{"x":-1518,"y":472,"turn":-3708},{"x":-1505,"y":497,"turn":-3836},{"x":-1490,"y":524,"turn":-3966},{"x":-1475,"y":550,"turn":-4095},{"x":-1458,"y":578,"turn":-4225},{"x":-1440,"y":606,"turn":-4357},{"x":-1419,"y":633,"turn":-4492},{"x":-1397,"y":658,"turn":-4628},{"x":-1374,"y":683,"turn":-4764},{"x":-1350,"y":705,"turn":-4901},{"x":-1326,"y":725,"turn":-5040},{"x":-1303,"y":742,"turn":-5180},{"x":-1296,"y":748,"turn":-5295},{"x":-1293,"y":755,"turn":-5401},{"x":-1291,"y":762,"turn":-5504},{"x":-1290,"y":769,"turn":-5604},{"x":-1289,"y":776,"turn":-5703},{"x":-1289,"y":784,"turn":-5800},{"x":-1291,"y":793,"turn":-5894},{"x":-1294,"y":802,"turn":-5985},{"x":-1298,"y":813,"turn":-6074},{"x":-1324,"y":815,"turn":-6136},{"x":-1349,"y":816,"turn":-6198},{"x":-1382,"y":798,"turn":-6233},{"x":-1412,"y":784,"turn":-6272},{"x":-1441,"y":773,"turn":-6314},{"x":-1468,"y":765,"turn":-6360},{"x":-1493,"y":762,"turn":-6410},{"x":-1516,"y":763,"turn":-6463},{"x":-1538,"y":766,"turn":-6518},{"x":-1559,"y":769,"turn":-6573},{"x":-1576,"y":784,"turn":-6638},{"x":-1592,"y":801,"turn":-6704},{"x":-1607,"y":820,"turn":-6772},{"x":-1621,"y":840,"turn":-6841},{"x":-1634,"y":862,"turn":-6911},{"x":-1646,"y":886,"turn":-6983},{"x":-1658,"y":910,"turn":-7054},{"x":-1668,"y":935,"turn":-7127},{"x":-1678,"y":961,"turn":-7201},{"x":-1687,"y":988,"turn":-7275},{"x":-1695,"y":1017,"turn":-7350},{"x":-1704,"y":1046,"turn":-7425},{"x":-1712,"y":1075,"turn":-7500},{"x":-1719,"y":1104,"turn":-7575},{"x":-1726,"y":1133,"turn":-7650},{"x":-1733,"y":1162,"turn":-7725},{"x":-1740,"y":1192,"turn":-7800},{"x":-1746,"y":1221,"turn":-7875},{"x":-1751,"y":1251,"turn":-7950},{"x":-1757,"y":1280,"turn":-8025},{"x":-1762,"y":1310,"turn":-8100},{"x":-1766,"y":1340,"turn":-8175},{"x":-1770,"y":1370,"turn":-8250},{"x":-1776,"y":1401,"turn":-8324},{"x":-1783,"y":1433,"turn":-8395},{"x":-1793,"y":1466,"turn":-8463},{"x":-1805,"y":1500,"turn":-8528},{"x":-1820,"y":1535,"turn":-8588},{"x":-1839,"y":1571,"turn":-8643},{"x":-1862,"y":1609,"turn":-8693},{"x":-1889,"y":1648,"turn":-8737},{"x":-1920,"y":1689,"turn":-8775},{"x":-1956,"y":1731,"turn":-8807},{"x":-1996,"y":1775,"turn":-8834},{"x":-2039,"y":1820,"turn":-8856},{"x":-2085,"y":1866,"turn":-8874},{"x":-2134,"y":1912,"turn":-8888},{"x":-2186,"y":1959,"turn":-8899},{"x":-2237,"y":2006,"turn":-8909},{"x":-2290,"y":2054,"turn":-8916},{"x":-2345,"y":2102,"turn":-8921},{"x":-2402,"y":2151,"turn":-8924},{"x":-2461,"y":2201,"turn":-8925}]}
