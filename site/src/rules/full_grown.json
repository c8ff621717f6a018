{"season":14,"loose":{"tines":[{"season":1,"limbs":[{"base":{"x":-1150,"y":2350,"radius":150},"tip":{"x":-1367,"y":2242,"radius":150}},{"base":{"x":-1367,"y":2242,"radius":150},"tip":{"x":-1571,"y":2110,"radius":149}},{"base":{"x":-1571,"y":2110,"radius":149},"tip":{"x":-1757,"y":1954,"radius":148}},{"base":{"x":-1757,"y":1954,"radius":148},"tip":{"x":-1925,"y":1779,"radius":147}},{"base":{"x":-1925,"y":1779,"radius":147},"tip":{"x":-2078,"y":1591,"radius":145}},{"base":{"x":-2078,"y":1591,"radius":145},"tip":{"x":-2222,"y":1396,"radius":143}},{"base":{"x":-2222,"y":1396,"radius":143},"tip":{"x":-2363,"y":1198,"radius":140}},{"base":{"x":-2363,"y":1198,"radius":140},"tip":{"x":-2501,"y":999,"radius":137}},{"base":{"x":-2501,"y":999,"radius":137},"tip":{"x":-2635,"y":796,"radius":134}},{"base":{"x":-2635,"y":796,"radius":134},"tip":{"x":-2758,"y":587,"radius":130}},{"base":{"x":-2758,"y":587,"radius":130},"tip":{"x":-2862,"y":368,"radius":126}},{"base":{"x":-2862,"y":368,"radius":126},"tip":{"x":-2940,"y":138,"radius":122}},{"base":{"x":-2940,"y":138,"radius":122},"tip":{"x":-2990,"y":-99,"radius":117}},{"base":{"x":-2990,"y":-99,"radius":117},"tip":{"x":-3014,"y":-341,"radius":111}},{"base":{"x":-3014,"y":-341,"radius":111},"tip":{"x":-3019,"y":-583,"radius":106}},{"base":{"x":-3019,"y":-583,"radius":106},"tip":{"x":-3014,"y":-826,"radius":100}},{"base":{"x":-3014,"y":-826,"radius":100},"tip":{"x":-3004,"y":-1068,"radius":93}},{"base":{"x":-3004,"y":-1068,"radius":93},"tip":{"x":-2993,"y":-1311,"radius":86}},{"base":{"x":-2993,"y":-1311,"radius":86},"tip":{"x":-2974,"y":-1553,"radius":79}},{"base":{"x":-2974,"y":-1553,"radius":79},"tip":{"x":-2943,"y":-1793,"radius":71}},{"base":{"x":-2943,"y":-1793,"radius":71},"tip":{"x":-2889,"y":-2030,"radius":63}},{"base":{"x":-2889,"y":-2030,"radius":63},"tip":{"x":-2807,"y":-2258,"radius":55}},{"base":{"x":-2807,"y":-2258,"radius":55},"tip":{"x":-2699,"y":-2475,"radius":46}},{"base":{"x":-2699,"y":-2475,"radius":46},"tip":{"x":-2567,"y":-2679,"radius":37}},{"base":{"x":-2567,"y":-2679,"radius":37},"tip":{"x":-2420,"y":-2872,"radius":27}},{"base":{"x":-2420,"y":-2872,"radius":27},"tip":{"x":-2263,"y":-3057,"radius":17}}]},{"season":1,"limbs":[{"base":{"x":-1418,"y":2209,"radius":98},"tip":{"x":-1486,"y":2027,"radius":98}},{"base":{"x":-1486,"y":2027,"radius":98},"tip":{"x":-1495,"y":1833,"radius":97}},{"base":{"x":-1495,"y":1833,"radius":97},"tip":{"x":-1453,"y":1643,"radius":96}},{"base":{"x":-1453,"y":1643,"radius":96},"tip":{"x":-1367,"y":1469,"radius":94}},{"base":{"x":-1367,"y":1469,"radius":94},"tip":{"x":-1248,"y":1315,"radius":92}},{"base":{"x":-1248,"y":1315,"radius":92},"tip":{"x":-1106,"y":1184,"radius":89}},{"base":{"x":-1106,"y":1184,"radius":89},"tip":{"x":-947,"y":1072,"radius":86}},{"base":{"x":-947,"y":1072,"radius":86},"tip":{"x":-777,"y":978,"radius":82}},{"base":{"x":-777,"y":978,"radius":82},"tip":{"x":-599,"y":900,"radius":78}},{"base":{"x":-599,"y":900,"radius":78},"tip":{"x":-415,"y":836,"radius":73}},{"base":{"x":-415,"y":836,"radius":73},"tip":{"x":-227,"y":790,"radius":68}},{"base":{"x":-227,"y":790,"radius":68},"tip":{"x":-34,"y":767,"radius":62}},{"base":{"x":-34,"y":767,"radius":62},"tip":{"x":160,"y":771,"radius":56}},{"base":{"x":160,"y":771,"radius":56},"tip":{"x":351,"y":810,"radius":49}},{"base":{"x":351,"y":810,"radius":49},"tip":{"x":529,"y":887,"radius":42}},{"base":{"x":529,"y":887,"radius":42},"tip":{"x":683,"y":1005,"radius":34}},{"base":{"x":683,"y":1005,"radius":34},"tip":{"x":799,"y":1161,"radius":26}},{"base":{"x":799,"y":1161,"radius":26},"tip":{"x":859,"y":1345,"radius":17}}]},{"season":1,"limbs":[{"base":{"x":-2635,"y":796,"radius":90},"tip":{"x":-2574,"y":577,"radius":90}},{"base":{"x":-2574,"y":577,"radius":90},"tip":{"x":-2470,"y":374,"radius":90}},{"base":{"x":-2470,"y":374,"radius":90},"tip":{"x":-2343,"y":185,"radius":89}},{"base":{"x":-2343,"y":185,"radius":89},"tip":{"x":-2205,"y":4,"radius":88}},{"base":{"x":-2205,"y":4,"radius":88},"tip":{"x":-2058,"y":-170,"radius":87}},{"base":{"x":-2058,"y":-170,"radius":87},"tip":{"x":-1899,"y":-333,"radius":86}},{"base":{"x":-1899,"y":-333,"radius":86},"tip":{"x":-1725,"y":-480,"radius":85}},{"base":{"x":-1725,"y":-480,"radius":85},"tip":{"x":-1535,"y":-605,"radius":83}},{"base":{"x":-1535,"y":-605,"radius":83},"tip":{"x":-1330,"y":-705,"radius":81}},{"base":{"x":-1330,"y":-705,"radius":81},"tip":{"x":-1115,"y":-778,"radius":79}},{"base":{"x":-1115,"y":-778,"radius":79},"tip":{"x":-893,"y":-830,"radius":77}},{"base":{"x":-893,"y":-830,"radius":77},"tip":{"x":-668,"y":-868,"radius":74}},{"base":{"x":-668,"y":-868,"radius":74},"tip":{"x":-443,"y":-899,"radius":72}},{"base":{"x":-443,"y":-899,"radius":72},"tip":{"x":-217,"y":-926,"radius":69}},{"base":{"x":-217,"y":-926,"radius":69},"tip":{"x":10,"y":-951,"radius":66}},{"base":{"x":10,"y":-951,"radius":66},"tip":{"x":237,"y":-968,"radius":62}},{"base":{"x":237,"y":-968,"radius":62},"tip":{"x":464,"y":-969,"radius":59}},{"base":{"x":464,"y":-969,"radius":59},"tip":{"x":691,"y":-948,"radius":55}},{"base":{"x":691,"y":-948,"radius":55},"tip":{"x":913,"y":-899,"radius":51}},{"base":{"x":913,"y":-899,"radius":51},"tip":{"x":1127,"y":-820,"radius":47}},{"base":{"x":1127,"y":-820,"radius":47},"tip":{"x":1329,"y":-715,"radius":42}},{"base":{"x":1329,"y":-715,"radius":42},"tip":{"x":1519,"y":-589,"radius":38}},{"base":{"x":1519,"y":-589,"radius":38},"tip":{"x":1696,"y":-446,"radius":33}},{"base":{"x":1696,"y":-446,"radius":33},"tip":{"x":1859,"y":-287,"radius":28}},{"base":{"x":1859,"y":-287,"radius":28},"tip":{"x":1995,"y":-104,"radius":23}},{"base":{"x":1995,"y":-104,"radius":23},"tip":{"x":2075,"y":109,"radius":17}}]},{"season":1,"limbs":[{"base":{"x":-2999,"y":-191,"radius":90},"tip":{"x":-3158,"y":-297,"radius":89}},{"base":{"x":-3158,"y":-297,"radius":89},"tip":{"x":-3307,"y":-416,"radius":84}},{"base":{"x":-3307,"y":-416,"radius":84},"tip":{"x":-3445,"y":-548,"radius":77}},{"base":{"x":-3445,"y":-548,"radius":77},"tip":{"x":-3571,"y":-691,"radius":66}},{"base":{"x":-3571,"y":-691,"radius":66},"tip":{"x":-3684,"y":-845,"radius":53}},{"base":{"x":-3684,"y":-845,"radius":53},"tip":{"x":-3784,"y":-1008,"radius":36}},{"base":{"x":-3784,"y":-1008,"radius":36},"tip":{"x":-3869,"y":-1178,"radius":17}}]},{"season":1,"limbs":[{"base":{"x":-3387,"y":-492,"radius":76},"tip":{"x":-3596,"y":-507,"radius":72}},{"base":{"x":-3596,"y":-507,"radius":72},"tip":{"x":-3796,"y":-570,"radius":61}},{"base":{"x":-3796,"y":-570,"radius":61},"tip":{"x":-3976,"y":-678,"radius":43}},{"base":{"x":-3976,"y":-678,"radius":43},"tip":{"x":-4127,"y":-825,"radius":17}}]},{"season":1,"limbs":[{"base":{"x":41,"y":769,"radius":57},"tip":{"x":77,"y":626,"radius":52}},{"base":{"x":77,"y":626,"radius":52},"tip":{"x":98,"y":481,"radius":39}},{"base":{"x":98,"y":481,"radius":39},"tip":{"x":104,"y":335,"radius":17}}]},{"season":2,"limbs":[{"base":{"x":-2988,"y":-1372,"radius":82},"tip":{"x":-2884,"y":-1578,"radius":82}},{"base":{"x":-2884,"y":-1578,"radius":82},"tip":{"x":-2746,"y":-1763,"radius":82}},{"base":{"x":-2746,"y":-1763,"radius":82},"tip":{"x":-2583,"y":-1927,"radius":81}},{"base":{"x":-2583,"y":-1927,"radius":81},"tip":{"x":-2400,"y":-2068,"radius":80}},{"base":{"x":-2400,"y":-2068,"radius":80},"tip":{"x":-2201,"y":-2183,"radius":80}},{"base":{"x":-2201,"y":-2183,"radius":80},"tip":{"x":-1988,"y":-2274,"radius":79}},{"base":{"x":-1988,"y":-2274,"radius":79},"tip":{"x":-1768,"y":-2344,"radius":77}},{"base":{"x":-1768,"y":-2344,"radius":77},"tip":{"x":-1544,"y":-2401,"radius":76}},{"base":{"x":-1544,"y":-2401,"radius":76},"tip":{"x":-1319,"y":-2453,"radius":74}},{"base":{"x":-1319,"y":-2453,"radius":74},"tip":{"x":-1095,"y":-2506,"radius":72}},{"base":{"x":-1095,"y":-2506,"radius":72},"tip":{"x":-871,"y":-2563,"radius":70}},{"base":{"x":-871,"y":-2563,"radius":70},"tip":{"x":-647,"y":-2618,"radius":68}},{"base":{"x":-647,"y":-2618,"radius":68},"tip":{"x":-421,"y":-2666,"radius":66}},{"base":{"x":-421,"y":-2666,"radius":66},"tip":{"x":-192,"y":-2699,"radius":63}},{"base":{"x":-192,"y":-2699,"radius":63},"tip":{"x":38,"y":-2710,"radius":60}},{"base":{"x":38,"y":-2710,"radius":60},"tip":{"x":269,"y":-2697,"radius":57}},{"base":{"x":269,"y":-2697,"radius":57},"tip":{"x":497,"y":-2662,"radius":54}},{"base":{"x":497,"y":-2662,"radius":54},"tip":{"x":722,"y":-2611,"radius":51}},{"base":{"x":722,"y":-2611,"radius":51},"tip":{"x":946,"y":-2554,"radius":47}},{"base":{"x":946,"y":-2554,"radius":47},"tip":{"x":1170,"y":-2497,"radius":44}},{"base":{"x":1170,"y":-2497,"radius":44},"tip":{"x":1394,"y":-2442,"radius":40}},{"base":{"x":1394,"y":-2442,"radius":40},"tip":{"x":1619,"y":-2389,"radius":35}},{"base":{"x":1619,"y":-2389,"radius":35},"tip":{"x":1842,"y":-2330,"radius":31}},{"base":{"x":1842,"y":-2330,"radius":31},"tip":{"x":2062,"y":-2259,"radius":27}},{"base":{"x":2062,"y":-2259,"radius":27},"tip":{"x":2273,"y":-2166,"radius":22}},{"base":{"x":2273,"y":-2166,"radius":22},"tip":{"x":2472,"y":-2048,"radius":17}}]},{"season":2,"limbs":[{"base":{"x":-2377,"y":1178,"radius":90},"tip":{"x":-2570,"y":1143,"radius":88}},{"base":{"x":-2570,"y":1143,"radius":88},"tip":{"x":-2758,"y":1085,"radius":82}},{"base":{"x":-2758,"y":1085,"radius":82},"tip":{"x":-2938,"y":1005,"radius":72}},{"base":{"x":-2938,"y":1005,"radius":72},"tip":{"x":-3107,"y":904,"radius":58}},{"base":{"x":-3107,"y":904,"radius":58},"tip":{"x":-3262,"y":784,"radius":39}},{"base":{"x":-3262,"y":784,"radius":39},"tip":{"x":-3402,"y":645,"radius":17}}]},{"season":3,"limbs":[{"base":{"x":-2805,"y":-2262,"radius":52},"tip":{"x":-2903,"y":-2442,"radius":51}},{"base":{"x":-2903,"y":-2442,"radius":51},"tip":{"x":-2980,"y":-2632,"radius":46}},{"base":{"x":-2980,"y":-2632,"radius":46},"tip":{"x":-3034,"y":-2830,"radius":39}},{"base":{"x":-3034,"y":-2830,"radius":39},"tip":{"x":-3064,"y":-3033,"radius":30}},{"base":{"x":-3064,"y":-3033,"radius":30},"tip":{"x":-3071,"y":-3238,"radius":17}}]},{"season":3,"limbs":[{"base":{"x":1663,"y":-2377,"radius":32},"tip":{"x":1621,"y":-2265,"radius":31}},{"base":{"x":1621,"y":-2265,"radius":31},"tip":{"x":1573,"y":-2155,"radius":26}},{"base":{"x":1573,"y":-2155,"radius":26},"tip":{"x":1518,"y":-2049,"radius":17}}]},{"season":4,"limbs":[{"base":{"x":-3003,"y":-1085,"radius":88},"tip":{"x":-3147,"y":-1235,"radius":85}},{"base":{"x":-3147,"y":-1235,"radius":85},"tip":{"x":-3271,"y":-1401,"radius":77}},{"base":{"x":-3271,"y":-1401,"radius":77},"tip":{"x":-3373,"y":-1583,"radius":62}},{"base":{"x":-3373,"y":-1583,"radius":62},"tip":{"x":-3451,"y":-1775,"radius":43}},{"base":{"x":-3451,"y":-1775,"radius":43},"tip":{"x":-3504,"y":-1976,"radius":17}}]},{"season":4,"limbs":[{"base":{"x":243,"y":-968,"radius":59},"tip":{"x":283,"y":-833,"radius":54}},{"base":{"x":283,"y":-833,"radius":54},"tip":{"x":337,"y":-702,"radius":40}},{"base":{"x":337,"y":-702,"radius":40},"tip":{"x":404,"y":-578,"radius":17}}]},{"season":5,"limbs":[{"base":{"x":-2961,"y":991,"radius":67},"tip":{"x":-2981,"y":805,"radius":61}},{"base":{"x":-2981,"y":805,"radius":61},"tip":{"x":-3054,"y":631,"radius":45}},{"base":{"x":-3054,"y":631,"radius":45},"tip":{"x":-3173,"y":486,"radius":17}}]},{"season":5,"limbs":[{"base":{"x":-1182,"y":-2485,"radius":62},"tip":{"x":-1109,"y":-2388,"radius":57}},{"base":{"x":-1109,"y":-2388,"radius":57},"tip":{"x":-1033,"y":-2292,"radius":42}},{"base":{"x":-1033,"y":-2292,"radius":42},"tip":{"x":-954,"y":-2200,"radius":17}}]},{"season":6,"limbs":[{"base":{"x":-2928,"y":-2504,"radius":47},"tip":{"x":-2859,"y":-2705,"radius":45}},{"base":{"x":-2859,"y":-2705,"radius":45},"tip":{"x":-2822,"y":-2915,"radius":39}},{"base":{"x":-2822,"y":-2915,"radius":39},"tip":{"x":-2821,"y":-3128,"radius":30}},{"base":{"x":-2821,"y":-3128,"radius":30},"tip":{"x":-2853,"y":-3339,"radius":17}}]},{"season":6,"limbs":[{"base":{"x":-1635,"y":-2378,"radius":62},"tip":{"x":-1536,"y":-2252,"radius":57}},{"base":{"x":-1536,"y":-2252,"radius":57},"tip":{"x":-1421,"y":-2140,"radius":42}},{"base":{"x":-1421,"y":-2140,"radius":42},"tip":{"x":-1292,"y":-2045,"radius":17}}]},{"season":7,"limbs":[{"base":{"x":-2948,"y":-1753,"radius":69},"tip":{"x":-3080,"y":-1955,"radius":63}},{"base":{"x":-3080,"y":-1955,"radius":63},"tip":{"x":-3176,"y":-2177,"radius":46}},{"base":{"x":-3176,"y":-2177,"radius":46},"tip":{"x":-3231,"y":-2412,"radius":17}}]},{"season":7,"limbs":[{"base":{"x":-124,"y":-936,"radius":62},"tip":{"x":-138,"y":-1107,"radius":57}},{"base":{"x":-138,"y":-1107,"radius":57},"tip":{"x":-119,"y":-1277,"radius":42}},{"base":{"x":-119,"y":-1277,"radius":42},"tip":{"x":-68,"y":-1441,"radius":17}}]},{"season":8,"limbs":[{"base":{"x":-3088,"y":589,"radius":35},"tip":{"x":-3301,"y":542,"radius":34}},{"base":{"x":-3301,"y":542,"radius":34},"tip":{"x":-3505,"y":465,"radius":31}},{"base":{"x":-3505,"y":465,"radius":31},"tip":{"x":-3696,"y":362,"radius":25}},{"base":{"x":-3696,"y":362,"radius":25},"tip":{"x":-3871,"y":233,"radius":17}}]},{"season":8,"limbs":[{"base":{"x":589,"y":933,"radius":37},"tip":{"x":679,"y":813,"radius":35}},{"base":{"x":679,"y":813,"radius":35},"tip":{"x":775,"y":698,"radius":28}},{"base":{"x":775,"y":698,"radius":28},"tip":{"x":877,"y":587,"radius":17}}]},{"season":9,"limbs":[{"base":{"x":-3962,"y":-670,"radius":42},"tip":{"x":-4009,"y":-878,"radius":39}},{"base":{"x":-4009,"y":-878,"radius":39},"tip":{"x":-4099,"y":-1073,"radius":31}},{"base":{"x":-4099,"y":-1073,"radius":31},"tip":{"x":-4226,"y":-1245,"radius":17}}]},{"season":9,"limbs":[{"base":{"x":1066,"y":-2523,"radius":43},"tip":{"x":1035,"y":-2389,"radius":40}},{"base":{"x":1035,"y":-2389,"radius":40},"tip":{"x":1047,"y":-2251,"radius":32}},{"base":{"x":1047,"y":-2251,"radius":32},"tip":{"x":1101,"y":-2124,"radius":17}}]},{"season":10,"limbs":[{"base":{"x":-3192,"y":-2246,"radius":36},"tip":{"x":-3359,"y":-2320,"radius":34}},{"base":{"x":-3359,"y":-2320,"radius":34},"tip":{"x":-3515,"y":-2415,"radius":27}},{"base":{"x":-3515,"y":-2415,"radius":27},"tip":{"x":-3656,"y":-2531,"radius":17}}]},{"season":10,"limbs":[{"base":{"x":768,"y":-2599,"radius":48},"tip":{"x":748,"y":-2467,"radius":44}},{"base":{"x":748,"y":-2467,"radius":44},"tip":{"x":766,"y":-2334,"radius":34}},{"base":{"x":766,"y":-2334,"radius":34},"tip":{"x":819,"y":-2212,"radius":17}}]},{"season":11,"limbs":[{"base":{"x":-2822,"y":-2955,"radius":35},"tip":{"x":-2991,"y":-3080,"radius":34}},{"base":{"x":-2991,"y":-3080,"radius":34},"tip":{"x":-3145,"y":-3223,"radius":31}},{"base":{"x":-3145,"y":-3223,"radius":31},"tip":{"x":-3284,"y":-3382,"radius":25}},{"base":{"x":-3284,"y":-3382,"radius":25},"tip":{"x":-3404,"y":-3554,"radius":17}}]},{"season":11,"limbs":[{"base":{"x":314,"y":802,"radius":48},"tip":{"x":348,"y":676,"radius":44}},{"base":{"x":348,"y":676,"radius":44},"tip":{"x":401,"y":557,"radius":34}},{"base":{"x":401,"y":557,"radius":34},"tip":{"x":473,"y":447,"radius":17}}]},{"season":12,"limbs":[{"base":{"x":-3404,"y":-1659,"radius":52},"tip":{"x":-3595,"y":-1696,"radius":50}},{"base":{"x":-3595,"y":-1696,"radius":50},"tip":{"x":-3778,"y":-1760,"radius":46}},{"base":{"x":-3778,"y":-1760,"radius":46},"tip":{"x":-3951,"y":-1850,"radius":39}},{"base":{"x":-3951,"y":-1850,"radius":39},"tip":{"x":-4108,"y":-1964,"radius":30}},{"base":{"x":-4108,"y":-1964,"radius":30},"tip":{"x":-4248,"y":-2099,"radius":17}}]},{"season":12,"limbs":[{"base":{"x":162,"y":-2703,"radius":55},"tip":{"x":194,"y":-2578,"radius":51}},{"base":{"x":194,"y":-2578,"radius":51},"tip":{"x":228,"y":-2454,"radius":38}},{"base":{"x":228,"y":-2454,"radius":38},"tip":{"x":264,"y":-2331,"radius":17}}]},{"season":13,"limbs":[{"base":{"x":-3185,"y":843,"radius":46},"tip":{"x":-3178,"y":649,"radius":45}},{"base":{"x":-3178,"y":649,"radius":45},"tip":{"x":-3200,"y":455,"radius":41}},{"base":{"x":-3200,"y":455,"radius":41},"tip":{"x":-3252,"y":267,"radius":36}},{"base":{"x":-3252,"y":267,"radius":36},"tip":{"x":-3331,"y":88,"radius":27}},{"base":{"x":-3331,"y":88,"radius":27},"tip":{"x":-3437,"y":-75,"radius":17}}]},{"season":13,"limbs":[{"base":{"x":1437,"y":-643,"radius":38},"tip":{"x":1398,"y":-564,"radius":35}},{"base":{"x":1398,"y":-564,"radius":35},"tip":{"x":1369,"y":-481,"radius":29}},{"base":{"x":1369,"y":-481,"radius":29},"tip":{"x":1351,"y":-394,"radius":17}}]},{"season":14,"limbs":[{"base":{"x":-2555,"y":-2694,"radius":34},"tip":{"x":-2572,"y":-2906,"radius":33}},{"base":{"x":-2572,"y":-2906,"radius":33},"tip":{"x":-2562,"y":-3118,"radius":30}},{"base":{"x":-2562,"y":-3118,"radius":30},"tip":{"x":-2524,"y":-3327,"radius":25}},{"base":{"x":-2524,"y":-3327,"radius":25},"tip":{"x":-2459,"y":-3529,"radius":17}}]},{"season":14,"limbs":[{"base":{"x":1659,"y":-476,"radius":32},"tip":{"x":1589,"y":-412,"radius":31}},{"base":{"x":1589,"y":-412,"radius":31},"tip":{"x":1526,"y":-341,"radius":26}},{"base":{"x":1526,"y":-341,"radius":26},"tip":{"x":1470,"y":-264,"radius":17}}]}]},"fixed":{"tines":[{"season":1,"limbs":[{"base":{"x":1150,"y":2350,"radius":150},"tip":{"x":1376,"y":2220,"radius":150}},{"base":{"x":1376,"y":2220,"radius":150},"tip":{"x":1585,"y":2063,"radius":149}},{"base":{"x":1585,"y":2063,"radius":149},"tip":{"x":1776,"y":1884,"radius":148}},{"base":{"x":1776,"y":1884,"radius":148},"tip":{"x":1952,"y":1692,"radius":147}},{"base":{"x":1952,"y":1692,"radius":147},"tip":{"x":2121,"y":1492,"radius":145}},{"base":{"x":2121,"y":1492,"radius":145},"tip":{"x":2289,"y":1292,"radius":143}},{"base":{"x":2289,"y":1292,"radius":143},"tip":{"x":2456,"y":1092,"radius":140}},{"base":{"x":2456,"y":1092,"radius":140},"tip":{"x":2620,"y":888,"radius":137}},{"base":{"x":2620,"y":888,"radius":137},"tip":{"x":2771,"y":674,"radius":134}},{"base":{"x":2771,"y":674,"radius":134},"tip":{"x":2900,"y":447,"radius":130}},{"base":{"x":2900,"y":447,"radius":130},"tip":{"x":3002,"y":207,"radius":126}},{"base":{"x":3002,"y":207,"radius":126},"tip":{"x":3075,"y":-44,"radius":122}},{"base":{"x":3075,"y":-44,"radius":122},"tip":{"x":3127,"y":-300,"radius":117}},{"base":{"x":3127,"y":-300,"radius":117},"tip":{"x":3168,"y":-558,"radius":111}},{"base":{"x":3168,"y":-558,"radius":111},"tip":{"x":3206,"y":-816,"radius":106}},{"base":{"x":3206,"y":-816,"radius":106},"tip":{"x":3244,"y":-1075,"radius":100}},{"base":{"x":3244,"y":-1075,"radius":100},"tip":{"x":3278,"y":-1334,"radius":93}},{"base":{"x":3278,"y":-1334,"radius":93},"tip":{"x":3299,"y":-1594,"radius":86}},{"base":{"x":3299,"y":-1594,"radius":86},"tip":{"x":3295,"y":-1855,"radius":79}},{"base":{"x":3295,"y":-1855,"radius":79},"tip":{"x":3262,"y":-2115,"radius":71}},{"base":{"x":3262,"y":-2115,"radius":71},"tip":{"x":3198,"y":-2368,"radius":63}},{"base":{"x":3198,"y":-2368,"radius":63},"tip":{"x":3112,"y":-2614,"radius":55}},{"base":{"x":3112,"y":-2614,"radius":55},"tip":{"x":3013,"y":-2856,"radius":46}},{"base":{"x":3013,"y":-2856,"radius":46},"tip":{"x":2909,"y":-3096,"radius":37}},{"base":{"x":2909,"y":-3096,"radius":37},"tip":{"x":2806,"y":-3336,"radius":27}},{"base":{"x":2806,"y":-3336,"radius":27},"tip":{"x":2699,"y":-3574,"radius":17}}]},{"season":1,"limbs":[{"base":{"x":2037,"y":1592,"radius":94},"tip":{"x":2054,"y":1398,"radius":94}},{"base":{"x":2054,"y":1398,"radius":94},"tip":{"x":2019,"y":1206,"radius":94}},{"base":{"x":2019,"y":1206,"radius":94},"tip":{"x":1942,"y":1027,"radius":93}},{"base":{"x":1942,"y":1027,"radius":93},"tip":{"x":1834,"y":865,"radius":92}},{"base":{"x":1834,"y":865,"radius":92},"tip":{"x":1704,"y":720,"radius":91}},{"base":{"x":1704,"y":720,"radius":91},"tip":{"x":1559,"y":589,"radius":90}},{"base":{"x":1559,"y":589,"radius":90},"tip":{"x":1406,"y":469,"radius":88}},{"base":{"x":1406,"y":469,"radius":88},"tip":{"x":1247,"y":356,"radius":87}},{"base":{"x":1247,"y":356,"radius":87},"tip":{"x":1084,"y":248,"radius":85}},{"base":{"x":1084,"y":248,"radius":85},"tip":{"x":918,"y":148,"radius":83}},{"base":{"x":918,"y":148,"radius":83},"tip":{"x":746,"y":56,"radius":80}},{"base":{"x":746,"y":56,"radius":80},"tip":{"x":567,"y":-23,"radius":78}},{"base":{"x":567,"y":-23,"radius":78},"tip":{"x":382,"y":-82,"radius":75}},{"base":{"x":382,"y":-82,"radius":75},"tip":{"x":190,"y":-119,"radius":72}},{"base":{"x":190,"y":-119,"radius":72},"tip":{"x":-4,"y":-131,"radius":68}},{"base":{"x":-4,"y":-131,"radius":68},"tip":{"x":-199,"y":-118,"radius":65}},{"base":{"x":-199,"y":-118,"radius":65},"tip":{"x":-390,"y":-82,"radius":61}},{"base":{"x":-390,"y":-82,"radius":61},"tip":{"x":-578,"y":-29,"radius":57}},{"base":{"x":-578,"y":-29,"radius":57},"tip":{"x":-761,"y":37,"radius":53}},{"base":{"x":-761,"y":37,"radius":53},"tip":{"x":-941,"y":113,"radius":48}},{"base":{"x":-941,"y":113,"radius":48},"tip":{"x":-1117,"y":196,"radius":44}},{"base":{"x":-1117,"y":196,"radius":44},"tip":{"x":-1288,"y":289,"radius":39}},{"base":{"x":-1288,"y":289,"radius":39},"tip":{"x":-1451,"y":396,"radius":34}},{"base":{"x":-1451,"y":396,"radius":34},"tip":{"x":-1598,"y":524,"radius":28}},{"base":{"x":-1598,"y":524,"radius":28},"tip":{"x":-1716,"y":680,"radius":23}},{"base":{"x":-1716,"y":680,"radius":23},"tip":{"x":-1782,"y":863,"radius":17}}]},{"season":1,"limbs":[{"base":{"x":3075,"y":-44,"radius":86},"tip":{"x":3004,"y":-292,"radius":86}},{"base":{"x":3004,"y":-292,"radius":86},"tip":{"x":2864,"y":-509,"radius":86}},{"base":{"x":2864,"y":-509,"radius":86},"tip":{"x":2682,"y":-692,"radius":85}},{"base":{"x":2682,"y":-692,"radius":85},"tip":{"x":2478,"y":-849,"radius":84}},{"base":{"x":2478,"y":-849,"radius":84},"tip":{"x":2264,"y":-994,"radius":83}},{"base":{"x":2264,"y":-994,"radius":83},"tip":{"x":2048,"y":-1135,"radius":82}},{"base":{"x":2048,"y":-1135,"radius":82},"tip":{"x":1831,"y":-1275,"radius":81}},{"base":{"x":1831,"y":-1275,"radius":81},"tip":{"x":1611,"y":-1409,"radius":79}},{"base":{"x":1611,"y":-1409,"radius":79},"tip":{"x":1383,"y":-1530,"radius":78}},{"base":{"x":1383,"y":-1530,"radius":78},"tip":{"x":1143,"y":-1626,"radius":76}},{"base":{"x":1143,"y":-1626,"radius":76},"tip":{"x":894,"y":-1690,"radius":74}},{"base":{"x":894,"y":-1690,"radius":74},"tip":{"x":638,"y":-1724,"radius":71}},{"base":{"x":638,"y":-1724,"radius":71},"tip":{"x":380,"y":-1734,"radius":69}},{"base":{"x":380,"y":-1734,"radius":69},"tip":{"x":122,"y":-1731,"radius":66}},{"base":{"x":122,"y":-1731,"radius":66},"tip":{"x":-136,"y":-1725,"radius":63}},{"base":{"x":-136,"y":-1725,"radius":63},"tip":{"x":-394,"y":-1720,"radius":60}},{"base":{"x":-394,"y":-1720,"radius":60},"tip":{"x":-652,"y":-1712,"radius":57}},{"base":{"x":-652,"y":-1712,"radius":57},"tip":{"x":-909,"y":-1691,"radius":53}},{"base":{"x":-909,"y":-1691,"radius":53},"tip":{"x":-1163,"y":-1647,"radius":49}},{"base":{"x":-1163,"y":-1647,"radius":49},"tip":{"x":-1410,"y":-1571,"radius":45}},{"base":{"x":-1410,"y":-1571,"radius":45},"tip":{"x":-1644,"y":-1463,"radius":41}},{"base":{"x":-1644,"y":-1463,"radius":41},"tip":{"x":-1864,"y":-1328,"radius":37}},{"base":{"x":-1864,"y":-1328,"radius":37},"tip":{"x":-2070,"y":-1173,"radius":32}},{"base":{"x":-2070,"y":-1173,"radius":32},"tip":{"x":-2263,"y":-1002,"radius":27}},{"base":{"x":-2263,"y":-1002,"radius":27},"tip":{"x":-2436,"y":-810,"radius":22}},{"base":{"x":-2436,"y":-810,"radius":22},"tip":{"x":-2561,"y":-584,"radius":17}}]},{"season":1,"limbs":[{"base":{"x":2986,"y":245,"radius":90},"tip":{"x":3189,"y":135,"radius":82}},{"base":{"x":3189,"y":135,"radius":82},"tip":{"x":3370,"y":-7,"radius":58}},{"base":{"x":3370,"y":-7,"radius":58},"tip":{"x":3524,"y":-179,"radius":17}}]},{"season":1,"limbs":[{"base":{"x":3233,"y":-2231,"radius":64},"tip":{"x":3320,"y":-2413,"radius":62}},{"base":{"x":3320,"y":-2413,"radius":62},"tip":{"x":3381,"y":-2605,"radius":56}},{"base":{"x":3381,"y":-2605,"radius":56},"tip":{"x":3414,"y":-2804,"radius":47}},{"base":{"x":3414,"y":-2804,"radius":47},"tip":{"x":3419,"y":-3006,"radius":34}},{"base":{"x":3419,"y":-3006,"radius":34},"tip":{"x":3395,"y":-3207,"radius":17}}]},{"season":1,"limbs":[{"base":{"x":-687,"y":10,"radius":55},"tip":{"x":-614,"y":202,"radius":50}},{"base":{"x":-614,"y":202,"radius":50},"tip":{"x":-517,"y":382,"radius":38}},{"base":{"x":-517,"y":382,"radius":38},"tip":{"x":-399,"y":550,"radius":17}}]},{"season":2,"limbs":[{"base":{"x":3144,"y":-407,"radius":90},"tip":{"x":3351,"y":-473,"radius":88}},{"base":{"x":3351,"y":-473,"radius":88},"tip":{"x":3553,"y":-552,"radius":82}},{"base":{"x":3553,"y":-552,"radius":82},"tip":{"x":3749,"y":-645,"radius":72}},{"base":{"x":3749,"y":-645,"radius":72},"tip":{"x":3939,"y":-750,"radius":58}},{"base":{"x":3939,"y":-750,"radius":58},"tip":{"x":4122,"y":-866,"radius":39}},{"base":{"x":4122,"y":-866,"radius":39},"tip":{"x":4297,"y":-995,"radius":17}}]},{"season":2,"limbs":[{"base":{"x":-1482,"y":423,"radius":33},"tip":{"x":-1338,"y":600,"radius":31}},{"base":{"x":-1338,"y":600,"radius":31},"tip":{"x":-1203,"y":784,"radius":26}},{"base":{"x":-1203,"y":784,"radius":26},"tip":{"x":-1076,"y":973,"radius":17}}]},{"season":3,"limbs":[{"base":{"x":2929,"y":-3050,"radius":37},"tip":{"x":2978,"y":-3236,"radius":36}},{"base":{"x":2978,"y":-3236,"radius":36},"tip":{"x":2992,"y":-3428,"radius":32}},{"base":{"x":2992,"y":-3428,"radius":32},"tip":{"x":2973,"y":-3620,"radius":26}},{"base":{"x":2973,"y":-3620,"radius":26},"tip":{"x":2920,"y":-3806,"radius":17}}]},{"season":3,"limbs":[{"base":{"x":-1897,"y":-1303,"radius":36},"tip":{"x":-2063,"y":-1370,"radius":34}},{"base":{"x":-2063,"y":-1370,"radius":34},"tip":{"x":-2236,"y":-1411,"radius":28}},{"base":{"x":-2236,"y":-1411,"radius":28},"tip":{"x":-2414,"y":-1425,"radius":17}}]},{"season":4,"limbs":[{"base":{"x":3414,"y":-2814,"radius":44},"tip":{"x":3575,"y":-2923,"radius":43}},{"base":{"x":3575,"y":-2923,"radius":43},"tip":{"x":3724,"y":-3048,"radius":40}},{"base":{"x":3724,"y":-3048,"radius":40},"tip":{"x":3859,"y":-3187,"radius":34}},{"base":{"x":3859,"y":-3187,"radius":34},"tip":{"x":3981,"y":-3338,"radius":27}},{"base":{"x":3981,"y":-3338,"radius":27},"tip":{"x":4086,"y":-3501,"radius":17}}]},{"season":4,"limbs":[{"base":{"x":-1199,"y":241,"radius":42},"tip":{"x":-1290,"y":179,"radius":39}},{"base":{"x":-1290,"y":179,"radius":39},"tip":{"x":-1377,"y":113,"radius":31}},{"base":{"x":-1377,"y":113,"radius":31},"tip":{"x":-1462,"y":43,"radius":17}}]},{"season":5,"limbs":[{"base":{"x":3512,"y":-536,"radius":79},"tip":{"x":3599,"y":-738,"radius":77}},{"base":{"x":3599,"y":-738,"radius":77},"tip":{"x":3712,"y":-928,"radius":69}},{"base":{"x":3712,"y":-928,"radius":69},"tip":{"x":3848,"y":-1101,"radius":57}},{"base":{"x":3848,"y":-1101,"radius":57},"tip":{"x":4006,"y":-1255,"radius":39}},{"base":{"x":4006,"y":-1255,"radius":39},"tip":{"x":4182,"y":-1387,"radius":17}}]},{"season":5,"limbs":[{"base":{"x":-931,"y":-1687,"radius":53},"tip":{"x":-1035,"y":-1776,"radius":49}},{"base":{"x":-1035,"y":-1776,"radius":49},"tip":{"x":-1130,"y":-1874,"radius":37}},{"base":{"x":-1130,"y":-1874,"radius":37},"tip":{"x":-1218,"y":-1979,"radius":17}}]},{"season":6,"limbs":[{"base":{"x":3711,"y":-3037,"radius":38},"tip":{"x":3714,"y":-3229,"radius":37}},{"base":{"x":3714,"y":-3229,"radius":37},"tip":{"x":3759,"y":-3414,"radius":33}},{"base":{"x":3759,"y":-3414,"radius":33},"tip":{"x":3845,"y":-3586,"radius":26}},{"base":{"x":3845,"y":-3586,"radius":26},"tip":{"x":3967,"y":-3733,"radius":17}}]},{"season":6,"limbs":[{"base":{"x":-1555,"y":-1504,"radius":43},"tip":{"x":-1551,"y":-1648,"radius":40}},{"base":{"x":-1551,"y":-1648,"radius":40},"tip":{"x":-1571,"y":-1791,"radius":31}},{"base":{"x":-1571,"y":-1791,"radius":31},"tip":{"x":-1615,"y":-1928,"radius":17}}]},{"season":7,"limbs":[{"base":{"x":3037,"y":-2798,"radius":46},"tip":{"x":3184,"y":-2973,"radius":44}},{"base":{"x":3184,"y":-2973,"radius":44},"tip":{"x":3310,"y":-3165,"radius":39}},{"base":{"x":3310,"y":-3165,"radius":39},"tip":{"x":3411,"y":-3370,"radius":30}},{"base":{"x":3411,"y":-3370,"radius":30},"tip":{"x":3487,"y":-3586,"radius":17}}]},{"season":7,"limbs":[{"base":{"x":-1270,"y":-1614,"radius":47},"tip":{"x":-1198,"y":-1485,"radius":44}},{"base":{"x":-1198,"y":-1485,"radius":44},"tip":{"x":-1130,"y":-1355,"radius":34}},{"base":{"x":-1130,"y":-1355,"radius":34},"tip":{"x":-1065,"y":-1223,"radius":17}}]},{"season":8,"limbs":[{"base":{"x":3755,"y":-3396,"radius":32},"tip":{"x":3961,"y":-3535,"radius":30}},{"base":{"x":3961,"y":-3535,"radius":30},"tip":{"x":4124,"y":-3722,"radius":25}},{"base":{"x":4124,"y":-3722,"radius":25},"tip":{"x":4233,"y":-3945,"radius":17}}]},{"season":9,"limbs":[{"base":{"x":3226,"y":-950,"radius":90},"tip":{"x":3391,"y":-1051,"radius":89}},{"base":{"x":3391,"y":-1051,"radius":89},"tip":{"x":3544,"y":-1168,"radius":84}},{"base":{"x":3544,"y":-1168,"radius":84},"tip":{"x":3685,"y":-1301,"radius":77}},{"base":{"x":3685,"y":-1301,"radius":77},"tip":{"x":3811,"y":-1448,"radius":66}},{"base":{"x":3811,"y":-1448,"radius":66},"tip":{"x":3920,"y":-1608,"radius":53}},{"base":{"x":3920,"y":-1608,"radius":53},"tip":{"x":4012,"y":-1778,"radius":36}},{"base":{"x":4012,"y":-1778,"radius":36},"tip":{"x":4086,"y":-1957,"radius":17}}]},{"season":10,"limbs":[{"base":{"x":3451,"y":-97,"radius":35},"tip":{"x":3690,"y":-83,"radius":33}},{"base":{"x":3690,"y":-83,"radius":33},"tip":{"x":3923,"y":-139,"radius":27}},{"base":{"x":3923,"y":-139,"radius":27},"tip":{"x":4130,"y":-260,"radius":17}}]},{"season":11,"limbs":[{"base":{"x":3359,"y":-2537,"radius":55},"tip":{"x":3553,"y":-2622,"radius":54}},{"base":{"x":3553,"y":-2622,"radius":54},"tip":{"x":3740,"y":-2722,"radius":49}},{"base":{"x":3740,"y":-2722,"radius":49},"tip":{"x":3917,"y":-2836,"radius":41}},{"base":{"x":3917,"y":-2836,"radius":41},"tip":{"x":4085,"y":-2965,"radius":31}},{"base":{"x":4085,"y":-2965,"radius":31},"tip":{"x":4242,"y":-3107,"radius":17}}]},{"season":12,"limbs":[{"base":{"x":3838,"y":-1088,"radius":55},"tip":{"x":3774,"y":-1310,"radius":51}},{"base":{"x":3774,"y":-1310,"radius":51},"tip":{"x":3738,"y":-1538,"radius":38}},{"base":{"x":3738,"y":-1538,"radius":38},"tip":{"x":3731,"y":-1769,"radius":17}}]},{"season":13,"limbs":[{"base":{"x":3296,"y":-1811,"radius":76},"tip":{"x":3467,"y":-1935,"radius":74}},{"base":{"x":3467,"y":-1935,"radius":74},"tip":{"x":3626,"y":-2073,"radius":67}},{"base":{"x":3626,"y":-2073,"radius":67},"tip":{"x":3772,"y":-2227,"radius":55}},{"base":{"x":3772,"y":-2227,"radius":55},"tip":{"x":3902,"y":-2393,"radius":38}},{"base":{"x":3902,"y":-2393,"radius":38},"tip":{"x":4016,"y":-2570,"radius":17}}]},{"season":13,"limbs":[{"base":{"x":206,"y":-116,"radius":62},"tip":{"x":189,"y":-249,"radius":57}},{"base":{"x":189,"y":-249,"radius":57},"tip":{"x":188,"y":-383,"radius":42}},{"base":{"x":188,"y":-383,"radius":42},"tip":{"x":204,"y":-517,"radius":17}}]},{"season":14,"limbs":[{"base":{"x":3202,"y":-3001,"radius":41},"tip":{"x":3156,"y":-3217,"radius":38}},{"base":{"x":3156,"y":-3217,"radius":38},"tip":{"x":3140,"y":-3437,"radius":30}},{"base":{"x":3140,"y":-3437,"radius":30},"tip":{"x":3153,"y":-3657,"radius":17}}]}]},"easing":252,"escape":[{"x":0,"y":0,"turn":0},{"x":3,"y":-23,"turn":-75},{"x":3,"y":-45,"turn":-150},{"x":-2,"y":-64,"turn":-225},{"x":-9,"y":-81,"turn":-300},{"x":-19,"y":-96,"turn":-375},{"x":-32,"y":-108,"turn":-450},{"x":-44,"y":-120,"turn":-525},{"x":-58,"y":-130,"turn":-600},{"x":-74,"y":-138,"turn":-675},{"x":-92,"y":-144,"turn":-749},{"x":-125,"y":-121,"turn":-775},{"x":-159,"y":-98,"turn":-799},{"x":-194,"y":-76,"turn":-820},{"x":-231,"y":-54,"turn":-839},{"x":-267,"y":-31,"turn":-857},{"x":-305,"y":-8,"turn":-874},{"x":-344,"y":14,"turn":-889},{"x":-384,"y":34,"turn":-904},{"x":-399,"y":83,"turn":-925},{"x":-419,"y":129,"turn":-918},{"x":-439,"y":174,"turn":-907},{"x":-459,"y":218,"turn":-897},{"x":-480,"y":261,"turn":-884},{"x":-503,"y":301,"turn":-865},{"x":-550,"y":315,"turn":-844},{"x":-594,"y":306,"turn":-885},{"x":-636,"y":296,"turn":-932},{"x":-675,"y":285,"turn":-982},{"x":-714,"y":273,"turn":-1032},{"x":-751,"y":261,"turn":-1086},{"x":-772,"y":245,"turn":-1178},{"x":-785,"y":232,"turn":-1295},{"x":-797,"y":220,"turn":-1415},{"x":-807,"y":210,"turn":-1536},{"x":-815,"y":201,"turn":-1658},{"x":-823,"y":194,"turn":-1783},{"x":-830,"y":189,"turn":-1910},{"x":-837,"y":185,"turn":-2040},{"x":-845,"y":183,"turn":-2172},{"x":-853,"y":182,"turn":-2306},{"x":-861,"y":183,"turn":-2443},{"x":-869,"y":185,"turn":-2583},{"x":-877,"y":187,"turn":-2724},{"x":-885,"y":190,"turn":-2868},{"x":-893,"y":193,"turn":-3012},{"x":-903,"y":197,"turn":-3159},{"x":-914,"y":202,"turn":-3307},{"x":-925,"y":209,"turn":-3453},{"x":-935,"y":218,"turn":-3596},{"x":-945,"y":228,"turn":-3735},{"x":-954,"y":240,"turn":-3872},{"x":-961,"y":254,"turn":-4006},{"x":-968,"y":268,"turn":-4139},{"x":-974,"y":283,"turn":-4269},{"x":-978,"y":300,"turn":-4396},{"x":-981,"y":318,"turn":-4520},{"x":-983,"y":337,"turn":-4641},{"x":-975,"y":387,"turn":-4662},{"x":-974,"y":434,"turn":-4643},{"x":-973,"y":479,"turn":-4622},{"x":-972,"y":524,"turn":-4601},{"x":-971,"y":567,"turn":-4578},{"x":-978,"y":604,"turn":-4545},{"x":-1000,"y":626,"turn":-4504},{"x":-1027,"y":642,"turn":-4465},{"x":-1074,"y":636,"turn":-4442},{"x":-1121,"y":602,"turn":-4414},{"x":-1161,"y":569,"turn":-4442},{"x":-1200,"y":536,"turn":-4469},{"x":-1230,"y":511,"turn":-4529},{"x":-1241,"y":514,"turn":-4647},{"x":-1251,"y":518,"turn":-4765},{"x":-1260,"y":524,"turn":-4883},{"x":-1268,"y":532,"turn":-5000},{"x":-1275,"y":540,"turn":-5117},{"x":-1282,"y":550,"turn":-5234},{"x":-1288,"y":562,"turn":-5351},{"x":-1293,"y":576,"turn":-5467},{"x":-1298,"y":592,"turn":-5582},{"x":-1303,"y":614,"turn":-5691},{"x":-1307,"y":666,"turn":-5721},{"x":-1307,"y":717,"turn":-5651},{"x":-1308,"y":766,"turn":-5579},{"x":-1309,"y":815,"turn":-5507},{"x":-1310,"y":862,"turn":-5432},{"x":-1313,"y":907,"turn":-5355},{"x":-1333,"y":939,"turn":-5272},{"x":-1372,"y":955,"turn":-5218},{"x":-1419,"y":958,"turn":-5184},{"x":-1462,"y":947,"turn":-5253},{"x":-1504,"y":937,"turn":-5323},{"x":-1546,"y":926,"turn":-5392},{"x":-1586,"y":916,"turn":-5462},{"x":-1618,"y":918,"turn":-5541},{"x":-1642,"y":932,"turn":-5625},{"x":-1627,"y":965,"turn":-5700},{"x":-1616,"y":997,"turn":-5776},{"x":-1607,"y":1028,"turn":-5852},{"x":-1601,"y":1058,"turn":-5928},{"x":-1597,"y":1087,"turn":-6004},{"x":-1596,"y":1116,"turn":-6080},{"x":-1598,"y":1144,"turn":-6157},{"x":-1602,"y":1171,"turn":-6234},{"x":-1607,"y":1198,"turn":-6313},{"x":-1612,"y":1225,"turn":-6392},{"x":-1618,"y":1252,"turn":-6472},{"x":-1632,"y":1279,"turn":-6557},{"x":-1647,"y":1306,"turn":-6644},{"x":-1663,"y":1333,"turn":-6737},{"x":-1678,"y":1360,"turn":-6829},{"x":-1692,"y":1388,"turn":-6922},{"x":-1706,"y":1416,"turn":-7016},{"x":-1717,"y":1443,"turn":-7106},{"x":-1726,"y":1470,"turn":-7193},{"x":-1719,"y":1499,"turn":-7271},{"x":-1714,"y":1528,"turn":-7348},{"x":-1710,"y":1557,"turn":-7424},{"x":-1708,"y":1586,"turn":-7499},{"x":-1708,"y":1615,"turn":-7574},{"x":-1708,"y":1644,"turn":-7650},{"x":-1709,"y":1673,"turn":-7725},{"x":-1712,"y":1702,"turn":-7800},{"x":-1716,"y":1731,"turn":-7875},{"x":-1721,"y":1761,"turn":-7950},{"x":-1727,"y":1790,"turn":-8025},{"x":-1732,"y":1820,"turn":-8100},{"x":-1736,"y":1850,"turn":-8175},{"x":-1740,"y":1880,"turn":-8250},{"x":-1744,"y":1910,"turn":-8325},{"x":-1751,"y":1943,"turn":-8396},{"x":-1760,"y":1977,"turn":-8464},{"x":-1772,"y":2012,"turn":-8529},{"x":-1786,"y":2049,"turn":-8589},{"x":-1804,"y":2087,"turn":-8644},{"x":-1825,"y":2127,"turn":-8694},{"x":-1851,"y":2169,"turn":-8737},{"x":-1881,"y":2213,"turn":-8775},{"x":-1914,"y":2258,"turn":-8807},{"x":-1951,"y":2305,"turn":-8834},{"x":-1992,"y":2354,"turn":-8856},{"x":-2035,"y":2404,"turn":-8874},{"x":-2081,"y":2455,"turn":-8888},{"x":-2128,"y":2507,"turn":-8900},{"x":-2176,"y":2559,"turn":-8909},{"x":-2224,"y":2611,"turn":-8918},{"x":-2273,"y":2663,"turn":-8925}]}
