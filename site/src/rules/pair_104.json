{"season":1,"loose":{"tines":[{"season":1,"limbs":[{"base":{"x":-1150,"y":2350,"radius":150},"tip":{"x":-1355,"y":2198,"radius":150}},{"base":{"x":-1355,"y":2198,"radius":150},"tip":{"x":-1549,"y":2033,"radius":149}},{"base":{"x":-1549,"y":2033,"radius":149},"tip":{"x":-1739,"y":1862,"radius":148}},{"base":{"x":-1739,"y":1862,"radius":148},"tip":{"x":-1928,"y":1691,"radius":147}},{"base":{"x":-1928,"y":1691,"radius":147},"tip":{"x":-2114,"y":1517,"radius":145}},{"base":{"x":-2114,"y":1517,"radius":145},"tip":{"x":-2295,"y":1336,"radius":143}},{"base":{"x":-2295,"y":1336,"radius":143},"tip":{"x":-2461,"y":1143,"radius":140}},{"base":{"x":-2461,"y":1143,"radius":140},"tip":{"x":-2605,"y":932,"radius":137}},{"base":{"x":-2605,"y":932,"radius":137},"tip":{"x":-2722,"y":705,"radius":134}},{"base":{"x":-2722,"y":705,"radius":134},"tip":{"x":-2813,"y":467,"radius":130}},{"base":{"x":-2813,"y":467,"radius":130},"tip":{"x":-2884,"y":222,"radius":126}},{"base":{"x":-2884,"y":222,"radius":126},"tip":{"x":-2945,"y":-25,"radius":122}},{"base":{"x":-2945,"y":-25,"radius":122},"tip":{"x":-3003,"y":-274,"radius":117}},{"base":{"x":-3003,"y":-274,"radius":117},"tip":{"x":-3060,"y":-523,"radius":111}},{"base":{"x":-3060,"y":-523,"radius":111},"tip":{"x":-3110,"y":-773,"radius":106}},{"base":{"x":-3110,"y":-773,"radius":106},"tip":{"x":-3146,"y":-1025,"radius":100}},{"base":{"x":-3146,"y":-1025,"radius":100},"tip":{"x":-3156,"y":-1280,"radius":93}},{"base":{"x":-3156,"y":-1280,"radius":93},"tip":{"x":-3137,"y":-1534,"radius":86}},{"base":{"x":-3137,"y":-1534,"radius":86},"tip":{"x":-3086,"y":-1784,"radius":79}},{"base":{"x":-3086,"y":-1784,"radius":79},"tip":{"x":-3012,"y":-2028,"radius":71}},{"base":{"x":-3012,"y":-2028,"radius":71},"tip":{"x":-2922,"y":-2267,"radius":63}},{"base":{"x":-2922,"y":-2267,"radius":63},"tip":{"x":-2826,"y":-2503,"radius":55}},{"base":{"x":-2826,"y":-2503,"radius":55},"tip":{"x":-2724,"y":-2738,"radius":46}},{"base":{"x":-2724,"y":-2738,"radius":46},"tip":{"x":-2613,"y":-2967,"radius":37}},{"base":{"x":-2613,"y":-2967,"radius":37},"tip":{"x":-2479,"y":-3184,"radius":27}},{"base":{"x":-2479,"y":-3184,"radius":27},"tip":{"x":-2305,"y":-3371,"radius":17}}]},{"season":1,"limbs":[{"base":{"x":-1404,"y":2157,"radius":98},"tip":{"x":-1443,"y":1966,"radius":98}},{"base":{"x":-1443,"y":1966,"radius":98},"tip":{"x":-1421,"y":1772,"radius":97}},{"base":{"x":-1421,"y":1772,"radius":97},"tip":{"x":-1352,"y":1589,"radius":96}},{"base":{"x":-1352,"y":1589,"radius":96},"tip":{"x":-1251,"y":1423,"radius":94}},{"base":{"x":-1251,"y":1423,"radius":94},"tip":{"x":-1128,"y":1271,"radius":92}},{"base":{"x":-1128,"y":1271,"radius":92},"tip":{"x":-989,"y":1134,"radius":89}},{"base":{"x":-989,"y":1134,"radius":89},"tip":{"x":-839,"y":1011,"radius":86}},{"base":{"x":-839,"y":1011,"radius":86},"tip":{"x":-677,"y":901,"radius":82}},{"base":{"x":-677,"y":901,"radius":82},"tip":{"x":-505,"y":809,"radius":78}},{"base":{"x":-505,"y":809,"radius":78},"tip":{"x":-323,"y":740,"radius":73}},{"base":{"x":-323,"y":740,"radius":73},"tip":{"x":-132,"y":699,"radius":68}},{"base":{"x":-132,"y":699,"radius":68},"tip":{"x":62,"y":692,"radius":62}},{"base":{"x":62,"y":692,"radius":62},"tip":{"x":255,"y":723,"radius":56}},{"base":{"x":255,"y":723,"radius":56},"tip":{"x":438,"y":789,"radius":49}},{"base":{"x":438,"y":789,"radius":49},"tip":{"x":606,"y":890,"radius":42}},{"base":{"x":606,"y":890,"radius":42},"tip":{"x":751,"y":1020,"radius":34}},{"base":{"x":751,"y":1020,"radius":34},"tip":{"x":867,"y":1176,"radius":26}},{"base":{"x":867,"y":1176,"radius":26},"tip":{"x":943,"y":1356,"radius":17}}]},{"season":1,"limbs":[{"base":{"x":-2664,"y":819,"radius":90},"tip":{"x":-2621,"y":588,"radius":90}},{"base":{"x":-2621,"y":588,"radius":90},"tip":{"x":-2539,"y":369,"radius":90}},{"base":{"x":-2539,"y":369,"radius":90},"tip":{"x":-2432,"y":161,"radius":89}},{"base":{"x":-2432,"y":161,"radius":89},"tip":{"x":-2303,"y":-35,"radius":88}},{"base":{"x":-2303,"y":-35,"radius":88},"tip":{"x":-2151,"y":-213,"radius":87}},{"base":{"x":-2151,"y":-213,"radius":87},"tip":{"x":-1976,"y":-368,"radius":86}},{"base":{"x":-1976,"y":-368,"radius":86},"tip":{"x":-1781,"y":-497,"radius":85}},{"base":{"x":-1781,"y":-497,"radius":85},"tip":{"x":-1571,"y":-602,"radius":83}},{"base":{"x":-1571,"y":-602,"radius":83},"tip":{"x":-1353,"y":-686,"radius":81}},{"base":{"x":-1353,"y":-686,"radius":81},"tip":{"x":-1130,"y":-758,"radius":79}},{"base":{"x":-1130,"y":-758,"radius":79},"tip":{"x":-906,"y":-825,"radius":77}},{"base":{"x":-906,"y":-825,"radius":77},"tip":{"x":-681,"y":-890,"radius":74}},{"base":{"x":-681,"y":-890,"radius":74},"tip":{"x":-455,"y":-950,"radius":72}},{"base":{"x":-455,"y":-950,"radius":72},"tip":{"x":-226,"y":-999,"radius":69}},{"base":{"x":-226,"y":-999,"radius":69},"tip":{"x":6,"y":-1029,"radius":66}},{"base":{"x":6,"y":-1029,"radius":66},"tip":{"x":240,"y":-1031,"radius":62}},{"base":{"x":240,"y":-1031,"radius":62},"tip":{"x":473,"y":-1003,"radius":59}},{"base":{"x":473,"y":-1003,"radius":59},"tip":{"x":700,"y":-947,"radius":55}},{"base":{"x":700,"y":-947,"radius":55},"tip":{"x":920,"y":-867,"radius":51}},{"base":{"x":920,"y":-867,"radius":51},"tip":{"x":1134,"y":-773,"radius":47}},{"base":{"x":1134,"y":-773,"radius":47},"tip":{"x":1345,"y":-671,"radius":42}},{"base":{"x":1345,"y":-671,"radius":42},"tip":{"x":1552,"y":-562,"radius":38}},{"base":{"x":1552,"y":-562,"radius":38},"tip":{"x":1754,"y":-443,"radius":33}},{"base":{"x":1754,"y":-443,"radius":33},"tip":{"x":1942,"y":-304,"radius":28}},{"base":{"x":1942,"y":-304,"radius":28},"tip":{"x":2099,"y":-130,"radius":23}},{"base":{"x":2099,"y":-130,"radius":23},"tip":{"x":2191,"y":85,"radius":17}}]},{"season":1,"limbs":[{"base":{"x":-3143,"y":-1456,"radius":84},"tip":{"x":-3289,"y":-1579,"radius":81}},{"base":{"x":-3289,"y":-1579,"radius":81},"tip":{"x":-3414,"y":-1723,"radius":73}},{"base":{"x":-3414,"y":-1723,"radius":73},"tip":{"x":-3515,"y":-1885,"radius":60}},{"base":{"x":-3515,"y":-1885,"radius":60},"tip":{"x":-3589,"y":-2061,"radius":41}},{"base":{"x":-3589,"y":-2061,"radius":41},"tip":{"x":-3636,"y":-2246,"radius":17}}]},{"season":1,"limbs":[{"base":{"x":-2763,"y":-2649,"radius":47},"tip":{"x":-2831,"y":-2880,"radius":44}},{"base":{"x":-2831,"y":-2880,"radius":44},"tip":{"x":-2869,"y":-3118,"radius":34}},{"base":{"x":-2869,"y":-3118,"radius":34},"tip":{"x":-2874,"y":-3359,"radius":17}}]},{"season":1,"limbs":[{"base":{"x":1419,"y":-632,"radius":39},"tip":{"x":1334,"y":-522,"radius":36}},{"base":{"x":1334,"y":-522,"radius":36},"tip":{"x":1241,"y":-417,"radius":29}},{"base":{"x":1241,"y":-417,"radius":29},"tip":{"x":1142,"y":-319,"radius":17}}]}]},"fixed":{"tines":[{"season":1,"limbs":[{"base":{"x":1150,"y":2350,"radius":150},"tip":{"x":1338,"y":2185,"radius":150}},{"base":{"x":1338,"y":2185,"radius":150},"tip":{"x":1525,"y":2017,"radius":149}},{"base":{"x":1525,"y":2017,"radius":149},"tip":{"x":1710,"y":1847,"radius":148}},{"base":{"x":1710,"y":1847,"radius":148},"tip":{"x":1890,"y":1673,"radius":147}},{"base":{"x":1890,"y":1673,"radius":147},"tip":{"x":2058,"y":1487,"radius":145}},{"base":{"x":2058,"y":1487,"radius":145},"tip":{"x":2207,"y":1285,"radius":143}},{"base":{"x":2207,"y":1285,"radius":143},"tip":{"x":2330,"y":1067,"radius":140}},{"base":{"x":2330,"y":1067,"radius":140},"tip":{"x":2427,"y":835,"radius":137}},{"base":{"x":2427,"y":835,"radius":137},"tip":{"x":2501,"y":595,"radius":134}},{"base":{"x":2501,"y":595,"radius":134},"tip":{"x":2560,"y":352,"radius":130}},{"base":{"x":2560,"y":352,"radius":130},"tip":{"x":2614,"y":107,"radius":126}},{"base":{"x":2614,"y":107,"radius":126},"tip":{"x":2666,"y":-138,"radius":122}},{"base":{"x":2666,"y":-138,"radius":122},"tip":{"x":2714,"y":-384,"radius":117}},{"base":{"x":2714,"y":-384,"radius":117},"tip":{"x":2751,"y":-632,"radius":111}},{"base":{"x":2751,"y":-632,"radius":111},"tip":{"x":2768,"y":-883,"radius":106}},{"base":{"x":2768,"y":-883,"radius":106},"tip":{"x":2758,"y":-1133,"radius":100}},{"base":{"x":2758,"y":-1133,"radius":100},"tip":{"x":2716,"y":-1380,"radius":93}},{"base":{"x":2716,"y":-1380,"radius":93},"tip":{"x":2647,"y":-1621,"radius":86}},{"base":{"x":2647,"y":-1621,"radius":86},"tip":{"x":2558,"y":-1856,"radius":79}},{"base":{"x":2558,"y":-1856,"radius":79},"tip":{"x":2458,"y":-2086,"radius":71}},{"base":{"x":2458,"y":-2086,"radius":71},"tip":{"x":2354,"y":-2314,"radius":63}},{"base":{"x":2354,"y":-2314,"radius":63},"tip":{"x":2244,"y":-2540,"radius":55}},{"base":{"x":2244,"y":-2540,"radius":55},"tip":{"x":2123,"y":-2759,"radius":46}},{"base":{"x":2123,"y":-2759,"radius":46},"tip":{"x":1979,"y":-2964,"radius":37}},{"base":{"x":1979,"y":-2964,"radius":37},"tip":{"x":1798,"y":-3138,"radius":27}},{"base":{"x":1798,"y":-3138,"radius":27},"tip":{"x":1573,"y":-3248,"radius":17}}]},{"season":1,"limbs":[{"base":{"x":2016,"y":1534,"radius":94},"tip":{"x":2010,"y":1337,"radius":94}},{"base":{"x":2010,"y":1337,"radius":94},"tip":{"x":1970,"y":1145,"radius":94}},{"base":{"x":1970,"y":1145,"radius":94},"tip":{"x":1904,"y":959,"radius":93}},{"base":{"x":1904,"y":959,"radius":93},"tip":{"x":1818,"y":782,"radius":92}},{"base":{"x":1818,"y":782,"radius":92},"tip":{"x":1712,"y":617,"radius":91}},{"base":{"x":1712,"y":617,"radius":91},"tip":{"x":1585,"y":467,"radius":90}},{"base":{"x":1585,"y":467,"radius":90},"tip":{"x":1438,"y":336,"radius":88}},{"base":{"x":1438,"y":336,"radius":88},"tip":{"x":1275,"y":227,"radius":86}},{"base":{"x":1275,"y":227,"radius":86},"tip":{"x":1098,"y":140,"radius":84}},{"base":{"x":1098,"y":140,"radius":84},"tip":{"x":913,"y":74,"radius":82}},{"base":{"x":913,"y":74,"radius":82},"tip":{"x":723,"y":23,"radius":79}},{"base":{"x":723,"y":23,"radius":79},"tip":{"x":530,"y":-16,"radius":76}},{"base":{"x":530,"y":-16,"radius":76},"tip":{"x":336,"y":-47,"radius":73}},{"base":{"x":336,"y":-47,"radius":73},"tip":{"x":141,"y":-73,"radius":70}},{"base":{"x":141,"y":-73,"radius":70},"tip":{"x":-55,"y":-90,"radius":66}},{"base":{"x":-55,"y":-90,"radius":66},"tip":{"x":-251,"y":-98,"radius":62}},{"base":{"x":-251,"y":-98,"radius":62},"tip":{"x":-448,"y":-89,"radius":58}},{"base":{"x":-448,"y":-89,"radius":58},"tip":{"x":-642,"y":-59,"radius":54}},{"base":{"x":-642,"y":-59,"radius":54},"tip":{"x":-831,"y":-4,"radius":50}},{"base":{"x":-831,"y":-4,"radius":50},"tip":{"x":-1009,"y":79,"radius":45}},{"base":{"x":-1009,"y":79,"radius":45},"tip":{"x":-1172,"y":189,"radius":40}},{"base":{"x":-1172,"y":189,"radius":40},"tip":{"x":-1316,"y":323,"radius":34}},{"base":{"x":-1316,"y":323,"radius":34},"tip":{"x":-1434,"y":480,"radius":29}},{"base":{"x":-1434,"y":480,"radius":29},"tip":{"x":-1519,"y":657,"radius":23}},{"base":{"x":-1519,"y":657,"radius":23},"tip":{"x":-1554,"y":851,"radius":17}}]},{"season":1,"limbs":[{"base":{"x":2723,"y":-446,"radius":86},"tip":{"x":2650,"y":-658,"radius":86}},{"base":{"x":2650,"y":-658,"radius":86},"tip":{"x":2529,"y":-847,"radius":86}},{"base":{"x":2529,"y":-847,"radius":86},"tip":{"x":2373,"y":-1009,"radius":85}},{"base":{"x":2373,"y":-1009,"radius":85},"tip":{"x":2193,"y":-1143,"radius":84}},{"base":{"x":2193,"y":-1143,"radius":84},"tip":{"x":1997,"y":-1252,"radius":83}},{"base":{"x":1997,"y":-1252,"radius":83},"tip":{"x":1791,"y":-1341,"radius":82}},{"base":{"x":1791,"y":-1341,"radius":82},"tip":{"x":1581,"y":-1419,"radius":81}},{"base":{"x":1581,"y":-1419,"radius":81},"tip":{"x":1369,"y":-1493,"radius":79}},{"base":{"x":1369,"y":-1493,"radius":79},"tip":{"x":1157,"y":-1567,"radius":78}},{"base":{"x":1157,"y":-1567,"radius":78},"tip":{"x":945,"y":-1640,"radius":76}},{"base":{"x":945,"y":-1640,"radius":76},"tip":{"x":732,"y":-1709,"radius":74}},{"base":{"x":732,"y":-1709,"radius":74},"tip":{"x":515,"y":-1766,"radius":71}},{"base":{"x":515,"y":-1766,"radius":71},"tip":{"x":293,"y":-1803,"radius":69}},{"base":{"x":293,"y":-1803,"radius":69},"tip":{"x":69,"y":-1817,"radius":66}},{"base":{"x":69,"y":-1817,"radius":66},"tip":{"x":-155,"y":-1806,"radius":63}},{"base":{"x":-155,"y":-1806,"radius":63},"tip":{"x":-377,"y":-1774,"radius":60}},{"base":{"x":-377,"y":-1774,"radius":60},"tip":{"x":-596,"y":-1726,"radius":57}},{"base":{"x":-596,"y":-1726,"radius":57},"tip":{"x":-814,"y":-1672,"radius":53}},{"base":{"x":-814,"y":-1672,"radius":53},"tip":{"x":-1031,"y":-1616,"radius":49}},{"base":{"x":-1031,"y":-1616,"radius":49},"tip":{"x":-1248,"y":-1560,"radius":45}},{"base":{"x":-1248,"y":-1560,"radius":45},"tip":{"x":-1465,"y":-1503,"radius":41}},{"base":{"x":-1465,"y":-1503,"radius":41},"tip":{"x":-1680,"y":-1439,"radius":37}},{"base":{"x":-1680,"y":-1439,"radius":37},"tip":{"x":-1890,"y":-1359,"radius":32}},{"base":{"x":-1890,"y":-1359,"radius":32},"tip":{"x":-2091,"y":-1259,"radius":27}},{"base":{"x":-2091,"y":-1259,"radius":27},"tip":{"x":-2277,"y":-1134,"radius":22}},{"base":{"x":-2277,"y":-1134,"radius":22},"tip":{"x":-2443,"y":-983,"radius":17}}]},{"season":1,"limbs":[{"base":{"x":2472,"y":-2053,"radius":69},"tip":{"x":2551,"y":-2260,"radius":65}},{"base":{"x":2551,"y":-2260,"radius":65},"tip":{"x":2578,"y":-2479,"radius":56}},{"base":{"x":2578,"y":-2479,"radius":56},"tip":{"x":2553,"y":-2699,"radius":40}},{"base":{"x":2553,"y":-2699,"radius":40},"tip":{"x":2478,"y":-2907,"radius":17}}]},{"season":1,"limbs":[{"base":{"x":2454,"y":747,"radius":90},"tip":{"x":2652,"y":720,"radius":88}},{"base":{"x":2652,"y":720,"radius":88},"tip":{"x":2846,"y":675,"radius":82}},{"base":{"x":2846,"y":675,"radius":82},"tip":{"x":3036,"y":614,"radius":72}},{"base":{"x":3036,"y":614,"radius":72},"tip":{"x":3220,"y":537,"radius":58}},{"base":{"x":3220,"y":537,"radius":58},"tip":{"x":3396,"y":443,"radius":39}},{"base":{"x":3396,"y":443,"radius":39},"tip":{"x":3563,"y":335,"radius":17}}]},{"season":1,"limbs":[{"base":{"x":-1140,"y":167,"radius":41},"tip":{"x":-1183,"y":-6,"radius":38}},{"base":{"x":-1183,"y":-6,"radius":38},"tip":{"x":-1254,"y":-169,"radius":30}},{"base":{"x":-1254,"y":-169,"radius":30},"tip":{"x":-1352,"y":-318,"radius":17}}]}]},"easing":15,"escape":[{"x":0,"y":0,"turn":0},{"x":-18,"y":-33,"turn":-41},{"x":-37,"y":-62,"turn":-87},{"x":-56,"y":-88,"turn":-135},{"x":-77,"y":-111,"turn":-185},{"x":-99,"y":-131,"turn":-239},{"x":-122,"y":-147,"turn":-296},{"x":-146,"y":-160,"turn":-355},{"x":-170,"y":-170,"turn":-417},{"x":-195,"y":-177,"turn":-481},{"x":-221,"y":-182,"turn":-548},{"x":-248,"y":-185,"turn":-616},{"x":-275,"y":-186,"turn":-685},{"x":-303,"y":-186,"turn":-756},{"x":-331,"y":-185,"turn":-827},{"x":-360,"y":-182,"turn":-900},{"x":-390,"y":-177,"turn":-975},{"x":-419,"y":-171,"turn":-1050},{"x":-449,"y":-166,"turn":-1125},{"x":-478,"y":-160,"turn":-1200},{"x":-508,"y":-153,"turn":-1275},{"x":-537,"y":-146,"turn":-1350},{"x":-566,"y":-139,"turn":-1425},{"x":-595,"y":-132,"turn":-1500},{"x":-624,"y":-124,"turn":-1575},{"x":-653,"y":-115,"turn":-1650},{"x":-682,"y":-107,"turn":-1725},{"x":-711,"y":-97,"turn":-1800},{"x":-739,"y":-88,"turn":-1875},{"x":-768,"y":-78,"turn":-1950},{"x":-796,"y":-68,"turn":-2025},{"x":-824,"y":-57,"turn":-2100},{"x":-852,"y":-46,"turn":-2175},{"x":-880,"y":-35,"turn":-2250},{"x":-908,"y":-23,"turn":-2325},{"x":-935,"y":-11,"turn":-2400},{"x":-963,"y":1,"turn":-2475},{"x":-990,"y":14,"turn":-2550},{"x":-1017,"y":27,"turn":-2625},{"x":-1044,"y":41,"turn":-2700},{"x":-1071,"y":55,"turn":-2775},{"x":-1097,"y":69,"turn":-2850},{"x":-1124,"y":83,"turn":-2925},{"x":-1150,"y":98,"turn":-3000},{"x":-1176,"y":113,"turn":-3075},{"x":-1202,"y":129,"turn":-3150},{"x":-1227,"y":145,"turn":-3225},{"x":-1253,"y":161,"turn":-3300},{"x":-1278,"y":178,"turn":-3375},{"x":-1303,"y":195,"turn":-3450},{"x":-1327,"y":212,"turn":-3525},{"x":-1352,"y":229,"turn":-3600},{"x":-1376,"y":247,"turn":-3675},{"x":-1400,"y":265,"turn":-3750},{"x":-1424,"y":284,"turn":-3825},{"x":-1447,"y":303,"turn":-3900},{"x":-1471,"y":322,"turn":-3975},{"x":-1494,"y":341,"turn":-4050},{"x":-1516,"y":361,"turn":-4125},{"x":-1539,"y":381,"turn":-4200},{"x":-1561,"y":401,"turn":-4275},{"x":-1583,"y":422,"turn":-4350},{"x":-1605,"y":443,"turn":-4425},{"x":-1626,"y":464,"turn":-4500},{"x":-1647,"y":485,"turn":-4575},{"x":-1668,"y":507,"turn":-4650},{"x":-1689,"y":529,"turn":-4725},{"x":-1709,"y":551,"turn":-4800},{"x":-1729,"y":574,"turn":-4875},{"x":-1749,"y":596,"turn":-4950},{"x":-1768,"y":619,"turn":-5025},{"x":-1787,"y":643,"turn":-5100},{"x":-1806,"y":666,"turn":-5175},{"x":-1825,"y":690,"turn":-5250},{"x":-1843,"y":714,"turn":-5325},{"x":-1861,"y":738,"turn":-5400},{"x":-1878,"y":763,"turn":-5475},{"x":-1895,"y":787,"turn":-5550},{"x":-1912,"y":812,"turn":-5625},{"x":-1929,"y":837,"turn":-5700},{"x":-1945,"y":863,"turn":-5775},{"x":-1961,"y":888,"turn":-5850},{"x":-1977,"y":914,"turn":-5925},{"x":-1992,"y":940,"turn":-6000},{"x":-2007,"y":966,"turn":-6075},{"x":-2021,"y":993,"turn":-6150},{"x":-2035,"y":1019,"turn":-6225},{"x":-2049,"y":1046,"turn":-6300},{"x":-2063,"y":1073,"turn":-6375},{"x":-2076,"y":1100,"turn":-6450},{"x":-2089,"y":1127,"turn":-6525},{"x":-2101,"y":1155,"turn":-6600},{"x":-2113,"y":1182,"turn":-6675},{"x":-2125,"y":1210,"turn":-6750},{"x":-2136,"y":1238,"turn":-6825},{"x":-2147,"y":1266,"turn":-6900},{"x":-2158,"y":1294,"turn":-6975},{"x":-2168,"y":1322,"turn":-7050},{"x":-2178,"y":1351,"turn":-7125},{"x":-2187,"y":1379,"turn":-7200},{"x":-2197,"y":1408,"turn":-7275},{"x":-2205,"y":1437,"turn":-7350},{"x":-2214,"y":1466,"turn":-7425},{"x":-2222,"y":1495,"turn":-7500},{"x":-2229,"y":1524,"turn":-7575},{"x":-2236,"y":1553,"turn":-7650},{"x":-2243,"y":1582,"turn":-7725},{"x":-2250,"y":1612,"turn":-7800},{"x":-2256,"y":1641,"turn":-7875},{"x":-2261,"y":1671,"turn":-7950},{"x":-2267,"y":1700,"turn":-8025},{"x":-2272,"y":1730,"turn":-8100},{"x":-2276,"y":1760,"turn":-8175},{"x":-2280,"y":1790,"turn":-8250},{"x":-2284,"y":1820,"turn":-8325},{"x":-2291,"y":1853,"turn":-8396},{"x":-2300,"y":1887,"turn":-8464},{"x":-2311,"y":1922,"turn":-8529},{"x":-2325,"y":1958,"turn":-8589},{"x":-2342,"y":1996,"turn":-8645},{"x":-2363,"y":2035,"turn":-8696},{"x":-2386,"y":2076,"turn":-8742},{"x":-2412,"y":2118,"turn":-8784},{"x":-2440,"y":2160,"turn":-8822},{"x":-2469,"y":2203,"turn":-8858},{"x":-2499,"y":2246,"turn":-8892},{"x":-2528,"y":2288,"turn":-8925}]}
