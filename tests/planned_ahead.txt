-220 470 -207 385 -428 -193 151 192 675 -24 -801 513 459 -769 -203 -247 -246 -68 561 -191 104 117 98 -128 246 -246 684 -654 -599 569 906 -388 793 -613 -244 -454 -101 2 -384 483 -161 441 -587 307 230 -154 -350 274 -34 81 -129 82
1 -1 1 1 -1 1 1 -1 1 -1 -1 1 1 -1 -1 -1 1 -1 1 1 1 1 -1 1 -1 1 -1 -1 1 -1 1 1 -1 1 1 -1 0 1 -1 1 -1 1 -1 1 -1 1 -1 1 -1 0 1
1 -1 -1 1 -1 -1 1 1 -1 1 -1 1 1 1 1 1 0 -1 1 1 1 0 0 -1 1 0 -1 -1 1 0 -1 -1 0 -1 -1 1 1 -1 -1 -1 1 -1 1 -1 1 1 -1 -1 -1 1 -1 -1 -1 1
0 -1 1 1 -1 0 0 -1 0 1 1 0 0 -1 -1 1 -1 0 -1 0 1 1 -1 1 -1 1 1 -1 -1 1 1 -1 0 1 -1 -1 1 1 -1 1 1 1 -1 -1 -1 1 -1 -1 1 0 -1 1 1 0 -1 1 -1
-684 489 -684 -488 685 685 877 1268 1073 -296 1268 -528 -305 -1076 1286 -228 1268 -363 -362 -289 -1495 1163 -1478 -1638 -145 -399 481 -581 -107 -418 -609 -79 -759 641 12 782 -212 -414 -1478 -305 -386 -461 188 1171 430 725 1422 179 522 -511 522 179 561 -738 511 -492 315 -688
0 0 0 0 0 0 0 0 0 0 0 0 0 0 0 0 0 0 0 0 0 0 0 0 0 0 0 0 0 0 0 0 0 0 0 0 0 0 0 0 0 0 0 0 0 0 0
195 -196 -456 1108 -652 -3 -2000 2000 -2000 881 -885 2000 469 1934 469 -868 -2000 1479 459 -1425 -509 973 441 -1025 418 -801 0 1170 -1173 0 -2000 586 746 664 869 644 -682 -834 -698 2000 -884 -283 628 -758 -1113 -871 2000 -20
0 0 0 0 0 0 0 0 0 0 0 0 0 0 0 0 0 0 0 0 0 0 0 0 0 0 0 0 0 0 0 0 0 0 0 0 0 0 0 0 0 0 0 0 0 0 0 0 0 0 0 0 0 0
103 333 321 -333 333 333 -333 -333 333 333 -333 333 -333 333 -333 -280 333 -224 295 -224 333 -333 -333 333 -193 -333 333 -333 333 -333 20 -333 -333 333 333 0 -333 333 -333 -318 333 333 333 333 -333 329 -202 182 333 -148
347 136 153 731 -1000 1000 -190 -1000 -954 219 174 -1000 1000 172 -1000 0 174 -1000 -1000 1000 -1000 1000 -563 -563 1000 -790 582 974 778 173 369 -1000 -1000 565 365 172 1000 -786 -1000 1000 -564 1000 -564 -564 1000 -368 -760 -760 -564 196 0 -196 0
0 0 0 0 0 0 0 0 0 0 0 0 0 0 0 0 0 0 0 0 0 0 0 0 0 0 0 0 0 0 0 0 0 0 0 0 0 0 0 0 0 0 0 0 0 0 0 0 0 0 0 0 0
1 -1 -1 1 1 -1 1 0 -1 1 -1 1 0 -1 0 1 1 -1 -1 1 -1 1 -1 -1 1 -1 -1 1 1 -1 -1 -1 -1 -1 1 0 -1 -1 -1 1 -1 1 -1 -1 -1 1 -1 1 -1
289 138 108 -98 -98 -333 194 -203 -16 29 -197 333 -139 -333 -271 275 333 -290 284 -272 144 129 -190 333 -333 -138 333 333 -327 -9 -333 -88 -38 333 124 86 66 333 -333 -157 258 -260 -333 333 -107 111 -119 333 74 50 -333
1809 -1124 440 -1124 1222 244 -733 -733 1418 -799 -473 -146 -684 1271 -293 -293 -1199 225 225 899 -150 391 782 -587 -587 489 -489 -489 489 -196 782 -196 -196 -196 385 -758 220 -232 385 146 146 -245 -48 -652 1108 -456 -685 -980 -389 1175 879
2000 2000 391 1966 801 0 928 -1040 -1274 -1001 -1235 -1040 900 0 -775 2000 -2000 0 133 -891 -1028 -1349 117 1498 2000 1852 1063 1814 1475 1790 1498 1104 2000 2000 -1115 1240 795 1301 2000 2000 -751 -1938 392 -2000 -898 -32 695 16 2000 -674 2000 1226 1057 593
-1030 2000 0 2000 -1426 2000 -1433 1792 -1027 -988 135 865 323 -2000 0 -188 1506 201 542 -63 0 -301 1300 598 -2000 2000 468 598 -2000 1189 1580 736 -1257 -2000 1189 318 0 869 145 -997 1111 1921 628 -998 960 632 0 -420 -994 0 -1059 -309 -422 632
250 -754 42 -50 512 -757 -268 246 765 -313 327 589 175 -764 54 109 975 -1293 155 -110 150 -434 550 -156 62 -536 483 -9 -484 -39 606 -83 543 -404 -650 511 -225 -186 354 101 -13 -31 841 630 -494 -391 -586 -509 -480 603 386 0 -342 342
0 0 0 0 0 0 0 0 0 0 0 0 0 0 0 0 0 0 0 0 0 0 0 0 0 0 0 0 0 0 0 0 0 0 0 0 0 0 0 0 0 0 0 0 0 0 0 0 0 0 0 0 0 0 0
0 -333 333 333 -333 -333 137 0 -221 -333 -333 -333 333 -110 0 333 0 -262 -333 -67 -42 315 333 249 -333 -137 333 333 -131 324 19 -333 -267 0 333 333 -333 0 0 333 333 0 261 333 -333 0 0 333 0 278 333 333 -2 333 176 333 249 277
455 -2000 2000 -625 2000 1646 283 2000 153 107 1995 -623 1297 2000 1320 2000 1804 1608 2000 159 1524 2000 2000 656 -2000 558 -908 362 -1040 1880 542 -2000 0 1880 1857 1857 2000 1857 97 1563 2000 0 24 -1486 1726 1530 1726 357 1514 -733 -733 -48
238 565 -38 -430 -862 528 326 522 1890 1695 2086 -529 -1539 326 -1300 -1450 -1088 -2095 -1478 500 -890 -1090 500 -78 -1029 -407 207 -798 -631 -337 50 -743 -1092 -1401 -1084 -720 -204 -843 -1125 -380 -557 195 1329 1357 -204 1246 -273 -1183 391 347 1682 846 1742 127 2487 1923 831 575 186 606 575
333 333 -333 333 292 333 333 292 333 -333 -333 333 333 333 -333 -333 -231 -333 333 -333 333 333 -333 333 333 -333 333 333 -333 333 333 137 137 -333 -333 333 -333 -333 -333 -333 333 -176 -333 -333 333 -333 -235 144 333 333 -333 -333 333 -333 333 -333 333
0 -103 -229 -1000 880 0 0 0 0 880 1000 300 365 1000 -1000 -967 -967 -43 238 -259 0 -880 489 97 293 158 196 -382 121 -93 -300 0 46 -873 327 691 456 397 1000 173 1000 98 -1000 -887 -1000 -173 511 -116 -1000 -333 -938 1000 -487 482 365 -217 -325 -646 823
47 2953 -3000 -90 -567 256 0 401 -4248 2236 1846 346 -180 1433 -3000 1042 -517 1042 670 -3000 -118 279 2169 -3000 -2603 5992 0 -389 1500 0 -951 -3549 3000 3000 -1826 -3000 2609 152 -935 1078 -2446 0 1368 1380 -3000 8884 -2589 -3000 -1675 0 644 725 -1369 2762 -10140 3153 3000 1225
587 391 -978 -767 602 165 -437 437 489 -161 1 -329 -280 49 -307 537 -262 78 576 -419 27 -685 684 684 -685 344 568 -912 -65 739 53 -163 -3 -560 130 391 -521 391 -978 587 -215 132 -320 154 250 120 -49 24 -95
936 -436 -240 -2000 -240 -824 -2000 933 -2000 -827 1997 -1347 -436 1518 2000 -2000 -241 47 -438 1322 -948 1322 -534 763 830 -928 2000 2000 446 647 -1114 -1113 -2000 -442 1116 1982 240 2000 1795 46 1985 241 46 0 -1388 -1388 50 -1388 240 -1520 240 -1324 2000 -772 -1520
-333 154 -333 -333 -333 27 333 127 -80 333 242 -333 0 -333 -333 333 -208 243 333 -333 333 -333 333 333 -333 333 -161 -142 -333 333 333 -333 -333 333 -333 -333 -333 0 333 333 0 -168 99 272 -333 310 -333 -333 -333 333 0 -305 333 -333 333 -333 -333 -333 -213
1000 -1000 682 -595 1000 -595 -1000 -503 -557 687 -130 -1000 -427 -317 1000 -1000 359 -1000 -804 -618 555 -212 -1000 -23 173 -1000 0 -1000 -1000 1000 1000 -1000 -1000 -1000 -931 456 261 -717 760 368 -1000 564 -626 929 -220 -220 138 0 557 -134 304 304 -330
-159 -333 333 234 -77 333 -101 -3 -333 -262 -277 283 -248 333 275 -333 -333 66 320 333 333 -333 -333 333 333 -333 333 333 -333 333 -333 -333 333 -320 -333 333 254 333 285 -333 -333 333 333 -333 333 -37 -333 132 123 -115 -109 -122 103 -207 243 -333 -187 291 333
-1 1 -1 1 -1 0 1 1 1 1 -1 -1 -1 1 -1 -1 -1 1 -1 1 -1 1 -1 -1 1 1 -1 -1 -1 -1 1 -1 -1 1 1 -1 1 1 1 -1 1 1 -1 1 -1 1 1 -1 1 1 -1 -1 -1 1 -1 1
0 0 0 0 0 0 0 0 0 0 0 0 0 0 0 0 0 0 0 0 0 0 0 0 0 0 0 0 0 0 0 0 0 0 0 0 0 0 0 0 0 0 0 0 0 0 0 0 0 0 0 0 0 0 0 0
1 -1 1 1 0 0 1 -1 -1 -1 -1 0 -1 1 -1 -1 1 -1 -1 1 1 0 1 -1 -1 -1 -1 1 -1 1 1 -1 -1 1 1 1 1 -1 1 1 1 0 1 -1 1 -1 0 0 1 1 1 1 -1
339 -912 -550 1198 497 -598 25 -630 934 -1652 -446 -331 -630 -1414 -843 -1006 -1123 -887 -868 -1308 -11 -316 -11 -1123 149 1070 -425 -11 570 102 1549 68 23 1342 -876 161 644 230 174 230 1303 473 114 419 592 1114 298 1771 -359 -619 747 712 98
382 742 777 1930 773 816 964 842 -11 1504 1314 374 842 178 1742 1310 1506 106 1078 -1129 555 886 -949 822 -910 -283 -502 -657 -87 -1463 -461 -938 -1219 -1607 363 -1598 -526 -1474 -36 1333 -1177 -232 -1177 227 1596 -1372 408 11 604 -185
1 -1 1 -1 -1 1 0 0 -1 1 -1 1 1 -1 -1 1 0 -1 1 0 0 -1 1 -1 0 1 1 -1 0 -1 0 1 -1 -1 1 1 -1 0 -1 1 1 0 1 -1 1 -1 1 0 -1 -1 1
343 342 -279 515 2079 -3000 -3000 7524 40 -4564 569 -376 -54 -139 -213 -242 455 -562 390 32 748 -608 -563 -2126 0 1610 1079 2259 -2259 -510 -2127 -2074 4711 0 559 -263 -296 1165 -767 0 -398 1274 -1970 -290 -642 1628 -1885 1553 -3448 1703 2077
-1044 -613 -557 553 553 553 1270 0 1270 553 996 1364 763 1270 1966 1253 2000 981 -83 743 2000 -18 815 121 1032 1729 -561 611 -317 -1282 -317 -421 -409 961 -215 -558 -601 -1031 1236 -2000 -540 -522 -2000 -238 -511 -502 170 885 -267 -544 232 776
749 -293 229 -681 -163 -208 965 -598 -375 -500 -109 980 223 614 -840 -187 -623 691 8 691 -574 -811 -811 511 362 753 -267 -267 -657 1072 123 2521 -1225 -1616 -38 353 99 99 -1473 1272 1303 -1667 132 131 106 -415 149 541 -417 755 -607 -313 78 980 -436 -313
-333 333 -114 333 307 333 -333 333 -80 -333 333 333 268 138 -22 333 72 -333 -333 0 333 -333 -333 49 44 333 333 105 333 0 333 333 -305 -333 333 -333 -333 321 180 189 333 0 333 23 333 -333 177 170 333 -333 283 -333 -308 333 -333 -333 -316
-3000 1226 907 -465 491 -1257 3000 303 -471 -3000 -3000 -495 358 1278 297 -436 -704 283 411 -55 1599 -2893 1610 -655 3000 -663 -984 0 1567 -24 1362 -1187 -1707 3000 197 1081 -7394 1097 4221 2660 -825 -837 2661 695 -2159 3000 -204 -464 169 3000 -1373 160 1007 -296 -647 1440
-442 0 -564 -442 -368 -588 1000 -588 -588 -1000 863 358 611 -1000 867 543 413 174 -1000 346 423 -689 357 1000 -46 -46 -722 -611 -369 -611 -845 -1000 -321 -325 -1000 -1000 -363 1000 236 -3 410 17 -1000 -58 7 15 38 43 -371 -307 -258 634 1000
-1037 -1037 -655 -1233 -1037 164 -685 487 -882 -685 -1008 327 328 324 327 1021 2187 -342 1344 -23 -342 1222 1418 -244 1125 -440 -440 -581 -582 -1945 587 0 -582 787 2351 593 -581 -258 -775 787 638 830 -539 -731 -1212 1330 -1212 -39 352 825 662 -707
1867 315 -2000 -2000 1813 -2000 2000 255 -251 1643 -2000 352 2000 -2000 1145 444 407 -2000 -684 -234 594 328 -348 190 -386 548 1293 -153 856 -2000 -483 656 321 -490 -490 -1018 -488 2000 -1001 2000 376 358 -1729 -437 494 -131 78 0 -46 -2000 877 0 1163
0 0 0 0 1000 -152 -178 -178 514 -1000 0 586 -586 0 -67 970 -516 -392 -997 0 1000 0 -1 381 -1 -374 133 -1000 133 730 782 -391 978 -391 -391 -587 -196 196 659 331 1000 -1000 -996 0 1000 -996 1000 -1000
163 765 162 162 1286 -176 158 920 158 660 -167 -31 922 -362 -1016 766 -36 818 601 1437 -145 1150 375 81 1166 125 1150 -219 -415 1150 954 954 -92 954 598 -212 -92 -268 -1437 -1014 -672 -692 -1274 -911 -209 -871 -1095 73 -984 -1018 -1468 -874 -1067 337 11 89 -1331
-555 1000 -448 -1000 595 408 1000 -1000 935 -940 1 -723 -732 -369 33 785 1000 -1000 603 50 748 605 -1000 -393 976 -586 -461 231 233 0 -374 -1000 369 1000 -1000 786 -582 800 769 383 -986 575 -737 -510 445 31 31 29 -1000 0 1000 -24
333 -182 -242 333 -242 -238 117 -333 121 333 160 173 -333 333 333 -333 -104 -333 104 -333 333 0 333 -333 90 -333 173 -263 333 -155 155 -333 -333 333 333 333 -333 -327 214 113 333 -271 -333 271 -333 333 -158 333 -175 -333 333 -262 333 76 -147 333 -94 90 -329
369 -1000 559 -1000 -1000 389 575 370 201 390 201 -1000 0 -413 0 -1000 -804 -560 893 271 -1000 684 418 86 -1000 147 760 1000 1000 0 146 -196 489 1000 957 294 -304 -606 -305 1000 371 28 -305 372 576 1000 680 1000 370 2 -306 97 0 -422 0
-1000 545 458 806 717 -831 -696 440 -951 514 306 312 197 114 -934 665 -25 -674 38 -324 -368 -304 1000 -560 -535 790 -306 607 561 -372 -262 -352 430 -437 -140 -426 1000 1000 -12 -12 -980 472 -482 13 -654 911 858 -625 -1000 516
-77 410 -1154 410 410 -1466 -98 98 1466 1466 -1466 289 133 -259 -863 701 -456 -65 522 196 -1564 1174 0 0 196 -1108 -912 456 456 652 456 1713 -240 150 -2000 1323 393 -585 -392 1368 -783 163 -65 -878 -489 1269 1173 -195 -391 -195 -391 -410 -436 -44 1325 -435 -880 0 880
-1167 849 -3000 998 2315 -576 578 72 -228 286 -133 -775 0 -606 1502 -126 3000 183 -3000 0 -188 -1 -412 1863 81 -2221 694 0 0 0 0 -577 -121 489 596 -382 489 -487 -229 -1131 694 3000 102 -2430 3000 0 -2997
0 -977 196 0 380 999 999 -558 -229 1000 0 0 -560 1000 352 1000 -562 352 1000 626 -1000 -417 -938 626 104 -1000 564 561 -1000 564 -648 333 -684 -684 1000 -1000 -648 -476 -545 689 -1000 467 652 689 -476 760 564 -1000 564 -1000 564
-48 1346 -908 -390 -628 260 -137 657 -152 -158 -158 282 393 -359 -135 801 -539 -127 -404 1028 -396 -196 -32 -679 229 760 462 -955 183 522 -975 -115 568 -381 -303 -405 745 -303 647 917 -564 121 -474 628 -83 32 -577 656 -518 -191 53 861 -193 -1007 246 93
0 0 0 0 0 0 0 0 0 0 0 0 0 0 0 0 0 0 0 0 0 0 0 0 0 0 0 0 0 0 0 0 0 0 0 0 0 0 0 0 0 0 0 0 0 0 0 0 0 0 0 0 0 0 0 0 0 0
-2023 3000 -1417 -3000 -124 -1084 0 259 322 -628 -3000 -2372 -2426 -1943 -1258 -1573 -2143 -1660 -1748 -1296 -1552 -1651 -270 -1106 -3000 -2624 -3000 -3000 -3000 -1775 -2897 3000 -2015 0 0 -1519 -1096 3000 -1096 0 0 -708 -387 3000 -144 1274 1665 296 296 0 492
0 -1 1 1 -1 -1 0 1 -1 -1 1 0 1 -1 -1 1 0 1 0 1 -1 0 0 -1 1 1 -1 1 1 -1 -1 1 -1 -1 1 -1 0 -1 1 1 -1 -1 1 1 -1 1 0 0
0 0 0 0 0 0 0 0 0 0 0 0 0 0 0 0 0 0 0 0 0 0 0 0 0 0 0 0 0 0 0 0 0 0 0 0 0 0 0 0 0 0 0 0 0 0 0 0 0 0 0 0 0 0 0 0 0
0 0 0 0 0 0 0 0 0 0 0 0 0 0 0 0 0 0 0 0 0 0 0 0 0 0 0 0 0 0 0 0 0 0 0 0 0 0 0 0 0 0 0 0 0 0 0 0 0 0 0 0 0 0
0 -391 -125 -622 25 -29 322 -149 -2 -920 294 294 -1000 -579 -306 553 -1000 -1000 552 552 -553 0 684 0 -684 0 0 -376 565 825 394 475 0 354 -205 0 -468 923 16 923 -1000 10 274 1000 -1000 0 292 -364 -1000 81 871 586 -586
333 -333 -333 333 0 -278 291 333 -333 -19 4 333 -333 0 -5 -333 333 333 -333 156 0 -333 181 -333 0 0 8 320 -215 333 211 -333 -98 247 333 -333 -144 327 333 333 -333 -333 -333 -333 -333 262 66 333 31 -138 0 -172 333 -48 333 -25 -303 333 -333
-335 -308 1061 -419 613 74 -439 244 240 -732 -326 65 261 -2000 -781 932 1853 768 0 604 -1373 2000 -661 -1219 793 -918 -1061 308 419 335 0 0 0 0 587 -391 -977 391 391 98 -1858 -98 1858 64 318 -605 862 -336 -303 1629 -1695 65 0
259 -719 -719 845 259 1821 1821 -487 845 1885 911 -393 -393 -1864 -332 -1220 -169 -1383 -723 -636 -1477 -781 -723 0 -613 -1181 -613 461 294 -2000 294 -710 -710 -31 -309 -724 -724 -1115 -920 -334 511 -1046 -847 -2000 -1714 -152 -359 -554 154 559 755 -882 -430 2000
0 0 0 0 0 0 0 0 0 0 0 0 0 0 0 0 0 0 0 0 0 0 0 0 0 0 0 0 0 0 0 0 0 0 0 0 0 0 0 0 0 0 0 0 0 0 0 0 0 0 0 0 0 0 0 0 0 0 0 0
-652 -339 2000 -2000 -671 1656 -477 0 618 -207 2000 -1928 0 0 0 496 497 -873 -2000 1885 1178 -190 569 -1561 1093 -807 -451 444 -274 929 732 -244 -1417 -216 -1233 -60 0 1504 -1252 0 1249 229 286 425 -944 -1171 1168 0 0 -430 434 0
-1 -1 1 -1 1 -1 1 -1 1 -1 -1 -1 -1 1 -1 1 1 -1 -1 1 -1 -1 -1 -1 -1 1 1 1 1 -1 -1 1 1 0 -1 -1 1 1 1 -1 -1 -1 -1 1 1 -1 -1 1 -1 1
-2000 1411 2000 -455 1101 -450 -545 1334 -1419 1011 815 824 -172 27 25 961 900 190 190 -485 321 1043 -105 321 -740 -335 838 -335 -1040 73 -1038 70 270 -810 -614 328 135 132 524 -160 -1431 28 1330 -356 20 -1459 1501 -646 1696 1158 -1077 -1074 -339 769 1130 226 -793
0 0 0 0 0 0 0 0 0 0 0 0 0 0 0 0 0 0 0 0 0 0 0 0 0 0 0 0 0 0 0 0 0 0 0 0 0 0 0 0 0 0 0 0 0 0 0 0
120 -333 333 -333 184 333 333 333 -333 333 -333 122 333 -333 -333 -333 333 310 0 -333 -333 -333 333 333 333 333 329 -221 333 -333 333 -333 333 0 -333 333 333 -333 -333 331 333 97 -333 333 333 0 333 -333 333 333 259 259 -333
-1 1 -1 1 0 -1 1 0 0 0 1 1 -1 -1 -1 1 0 -1 1 1 -1 -1 -1 1 1 1 -1 1 0 -1 0 0 -1 1 1 0 -1 1 -1 0 -1 -1 1 1 0 -1 1
0 -1 -1 1 -1 1 1 -1 1 -1 -1 -1 1 1 1 -1 -1 -1 1 0 -1 1 -1 0 -1 -1 1 -1 -1 -1 1 1 -1 -1 -1 -1 -1 -1 1 -1 1 1 1 1 1 -1 1 -1 -1 -1 1 1
-1000 0 -200 -153 -1000 -1000 -1000 -323 -1000 -775 -613 -656 -822 -867 -780 207 234 -941 -1000 -1000 437 727 183 553 -57 -1000 -1000 162 -1000 1000 0 294 12 1000 -922 0 606 482 815 486 114 -141 239 1000 1000 720 1000 1000 -53 218 1000 -348 1000 -164 0 -5
0 -471 -1448 -26 0 -2000 0 -2000 583 -1412 0 -1650 -2000 -1000 0 -2000 -1000 976 -92 0 -183 -1013 -1012 25 -2000 735 735 -242 2000 848 -126 2000 -717 1995 2000 1542 284 -884 892 156 2000 844 -224 -1776 -978 0 -978 -1474 -978
333 -333 -254 -333 -202 -333 333 333 333 333 259 333 -153 -333 -333 -25 333 -48 333 333 -133 122 -333 -333 -333 231 78 -333 333 333 333 333 -333 333 231 60 -151 -333 333 -333 333 333 -333 333 -333 107 -138 -28 333 -245 -135
-496 -776 787 481 -2000 395 1959 -350 610 -851 117 128 894 -561 -246 735 -826 64 179 -266 19 781 -576 -1220 23 987 60 -1182 -45 1230 -59 -685 743 420 292 -765 -512 -234 743 -303 -544 676 -1834 2000 39 234 429 140 -837 776 -788 -989 1921 -916
333 -55 333 210 333 -333 269 -333 333 333 -333 333 210 -333 333 0 333 333 -333 333 333 -333 333 333 -333 333 333 -333 333 -333 333 -333 137 -104 333 333 254 -333 251 -333 333 333 0 333 -333 -42 -333 -333 333
306 -534 345 320 -28 1024 -1019 806 -1020 145 -345 827 -542 -542 -151 2000 -1018 -2000 -2000 -833 -713 2000 998 0 618 -2000 -950 -2000 2000 -261 1496 -1088 -1283 -2000 -2000 -2000 757 -1785 -1785 -612 -978 -978 391 1564 -2000 -2000 -2000 -634 2000 -2000 -1461 635 2000 -2000 477 -696 609
333 333 -333 -176 -333 -333 127 156 -333 333 -333 -333 333 -309 333 134 5 -333 -326 333 -333 328 -333 -88 -320 -333 333 333 -195 196 -333 333 -333 -333 -333 -147 -333 333 -333 -333 333 -333 333 333 333 -333 333 -333 -333 -333 -333 332 333 -333
-1257 -638 121 1721 -638 121 -823 -1236 1490 121 1490 1490 317 121 121 1060 2000 1458 121 -1573 2000 547 760 -675 -2000 -1609 -1102 -631 -1103 -1103 -1104 461 264 263 -2000 -1302 60 -1303 396 -133 -1309 1618 436 2000 1762 2000 395 2000 2000 1761
678 -628 -1126 -2476 -1447 -98 195 -130 258 172 -397 -1305 448 0 -1173 -846 3000 2617 -396 746 33 0 -1000 0 0 -3000 710 -1587 -3000 -1587 464 -1372 -545 -3000 2169 -1651 -1601 3000 0 -684 684 0 -1357 -298 -1151 -26 98 1858 -1662 -293 663 1337 746 1546 468 -655 895 3000
0 0 0 0 0 0 0 0 0 0 0 0 0 0 0 0 0 0 0 0 0 0 0 0 0 0 0 0 0 0 0 0 0 0 0 0 0 0 0 0 0 0 0 0 0 0 0 0 0 0 0 0
461 -1392 -755 1686 -62 -392 598 -144 265 1169 -35 -1399 1133 -1381 -177 425 -790 1131 -1101 102 658 489 -192 394 -691 615 -1068 613 -191 608 -577 500 22 -13 22 -474 -57 -473 703 -230 223 573 -796 -258 -374 1382 -372 -378 55 -248 -346 -240 -227 1006
-1000 172 -172 1000 770 -995 59 171 -5 -1000 265 196 539 -974 266 354 354 267 191 547 -1000 -5 548 267 520 -335 -1000 1000 -1000 -336 336 474 -422 14 934 -1000 -247 247 -172 -1000 52 1000 120 -173 -826 -460 1000 -541 1000 -943 942 -229 230
2000 -1067 -1601 2000 0 -177 -1297 451 191 -502 0 -372 386 0 453 493 2000 2000 225 -560 -2000 -994 1136 -137 164 153 -40 482 905 2000 -1334 -958 67 -108 -1358 -185 9 202 -224 185 1038 -479 646 -359 441
2000 -2000 -2000 481 -487 2000 358 -2000 -1652 2000 1299 1011 0 985 -2000 -711 -11 558 1101 -933 677 -1691 -164 -827 2000 -122 -125 -824 1385 -319 -1602 1152 0 -2000 1601 843 -1603 1605 -1808 491 -2000 1738 -35 1608 -562 666 1900 -2000 -1251 2000 -1995 1358 -108 -1997 -1988 1989 2000
-41 -264 -356 -52 124 339 -39 -38 -290 347 79 370 -11 98 -150 62 -197 -37 554 -1000 -943 353 -925 473 -309 -6 -199 473 560 381 789 39 -519 -451 -1000 -181 341 -181 -251 807 303 446 190 -241 -89 235 -188 547 -990 5 -296 652 1000 11 -48 1000 0 5 73 441 -1000 -1000 369
0 -1 -1 1 1 1 0 -1 -1 0 1 1 1 -1 -1 1 -1 -1 1 0 1 1 0 -1 -1 -1 1 1 -1 0 -1 1 -1 -1 1 1 1 1 -1 -1 0 -1 0 1 0 -1 0 1
0 897 -434 341 -804 3000 -3000 -808 294 -1520 814 1220 1040 -2935 517 275 1103 61 0 -61 -325 564 148 348 -735 2858 3000 -1347 -1339 -3172 570 -579 -44 0 53 285 419 -2292 732 856 3000 -1200 -1800 -3000 -3635 6635 -1130 3000 -1522 -348
0 0 0 0 0 0 0 0 0 0 0 0 0 0 0 0 0 0 0 0 0 0 0 0 0 0 0 0 0 0 0 0 0 0 0 0 0 0 0 0 0 0 0 0 0 0 0 0 0 0 0 0 0 0 0 0 0 0
929 -831 0 -635 538 -390 -391 -195 980 -264 -431 1008 -309 205 126 363 -971 49 222 0 -684 684 625 -422 -648 -346 795 183 181 -318 -43 112 -121 -392 813 -115 -249 -62 722 -790 534 -462 1019 808 -753 -363 -716 -191 1044 -134 -1051 337 635 337 161 -1137
1168 -2000 832 374 1179 -190 -1363 -388 -192 -190 -211 981 -727 1991 -1896 632 -845 -1390 520 -149 1884 -20 1036 -26 -333 -1023 346 -222 -756 2000 -1849 827 -1061 167 -195 2000 -911 545 846 -264 -628 -499 -524 275 -108 -1091 1448 -961 -291 -653 1905 -315 -527 842
333 310 333 105 174 333 333 -333 -333 -333 0 -333 -196 -137 333 -333 -333 333 128 -333 215 333 333 -333 -333 -333 -333 333 279 333 -53 333 0 0 -205 -333 333 -333 -320 -333 -333 333 -333 0 5 3 108 -117 197 -124 -192 -333 -333 333
-1 1 -1 1 -1 1 -1 0 0 1 -1 0 1 1 -1 -1 1 1 1 -1 -1 -1 -1 1 1 1 -1 0 1 -1 -1 1 -1 1 -1 -1 1 0 1 1 -1 1 1 -1 1 -1 -1 1 1 0 -1 1 1 -1 1 -1 1 -1 1 -1 1 1
333 333 -333 333 -333 333 98 333 -22 -333 333 -280 -333 249 -193 229 -333 24 210 333 333 189 333 -333 -11 333 -333 333 -333 -333 -140 -333 333 333 -333 54 -124 -333 333 54 -333 333 333 102 -333 68 -273 333 -333 172 333 -333
-714 -666 1105 -1057 837 -727 -714 -727 -727 889 837 425 816 -242 10 -789 -241 1057 1398 -617 -1609 1227 590 535 2071 894 -1784 -309 700 -753 -1665 -108 811 -1166 -47 -643 524 114 -1321 -181 -341 441 217 -953 25 211 -181 -767 992 -181 -669 308 -572
1 1 1 0 -1 -1 -1 0 -1 -1 1 1 1 1 -1 1 -1 -1 -1 1 0 0 -1 1 0 1 -1 0 -1 -1 1 1 1 -1 0 0 -1 1 -1 0 1 -1 0 -1 -1 1 1
-1000 1000 332 -173 -351 -1000 -1000 1000 0 -173 -356 1000 82 0 -1000 -6 0 876 500 -688 1000 1000 173 -1000 -175 1000 -1000 968 -303 1000 1000 529 0 1000 737 -602 173 -489 173 655 -1000 -999 1000 -1000 -1000 668 -1000 -1000 668 1000 161 -173 0 -397 -1000 285 1000 -1000 942 -229 1000
0 0 0 0 0 0 0 0 0 0 0 0 0 0 0 0 0 0 0 0 0 0 0 0 0 0 0 0 0 0 0 0 0 0 0 0 0 0 0 0 0 0 0 0 0 0 0 0 0 0 0 0 0 0 0
-1 1 -1 1 -1 1 -1 1 1 -1 -1 1 -1 -1 1 -1 1 0 -1 -1 -1 0 1 1 1 1 -1 -1 -1 1 1 -1 -1 -1 -1 1 -1 -1 1 -1 1 1 1 -1 1 1 1 1 0 -1 1 1 0
0 0 0 0 0 0 0 0 0 0 0 0 0 0 0 0 0 0 0 0 0 0 0 0 0 0 0 0 0 0 0 0 0 0 0 0 0 0 0 0 0 0 0 0 0 0 0 0 0 0 0 0 0 0
-456 -2000 -2000 -1609 -122 710 319 -2000 -1187 1284 895 2000 2000 1104 1756 -1458 -1621 -2000 -1227 -1614 1061 -470 -470 -2000 435 1608 2000 2000 -391 0 0 -7 -1521 0 -1507 505 -2000 2000 896 -570 -1723 844 0 -178 -253 1365 1756 191 0 -389 0 -384 581 5 588
