4013065 objects in 42862214 words
pause (target_met) after [9106, 1378, 227, 41, 10]: 7 pages
pause (target_met) after [1819, 296, 48]: 6 pages
pause (target_met) after [9673, 1486, 240, 42, 13]: 6 pages
pause (target_met) after [1193, 194, 31]: 5 pages
pause (target_met) after [10175, 1530, 254, 44]: 7 pages
pause (target_met) after [539, 86, 17]: 7 pages
pause (target_met) after [8991, 1402, 229, 41, 10]: 7 pages
pause (target_met) after [2382, 374, 59, 16]: 0 pages
pause (target_met) after [9516, 1470, 243, 42, 10]: 6 pages
pause (target_met) after [1749, 284, 48, 11]: 0 pages
pause (target_met) after [10060, 1561, 245, 41]: 8 pages
pause (target_met) after [1112, 175, 29]: 8 pages
pause (target_met) after [10674, 1658, 264, 48, 11]: 5 pages
pause (target_met) after [410, 70, 9]: 5 pages
pause (target_met) after [9444, 1476, 240, 44, 11]: 6 pages
pause (target_met) after [2283, 369, 60, 10]: 6 pages
pause (target_met) after [10123, 1559, 245, 41, 9]: 7 pages
pause (target_met) after [1621, 259, 42, 9]: 0 pages
pause (target_met) after [10590, 1645, 269, 47, 10]: 5 pages
pause (target_met) after [958, 154, 24]: 4 pages
pause (target_met) after [11547, 1786, 291, 54, 11]: 6 pages
pause (target_met) after [295, 51]: 5 pages
pause (target_met) after [9959, 1570, 260, 41, 13]: 6 pages
pause (target_met) after [2137, 338, 59, 11]: 0 pages
7624537 objects at the end, digest 34124ea22988436c
